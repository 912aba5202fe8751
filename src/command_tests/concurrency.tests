// Two commands at once.
import server/scenarios { check_concurrent, write_file }
import ../main { output, with_letter, with_store, with_tool }
import ../similarity { Percent }

with scenarios

test "of two inits at once, only one succeeds" {
  with_tool(() => check_concurrent("init s", "init s --threshold 10", reads: ["status s"]))
}

test "two files that are added at once are both kept" {
  with_tool(() => {
    _ = output("init s")
    check_concurrent("add s monday.csv", "add s tuesday.csv", reads: ["responses s"])
  })
}

table Concurrent | arguments: Str {
  add            | "add s late.csv"
  join           | "join s"
  reindex        | "reindex s --threshold 90"
  status         | "status s"
  pairs          | "pairs s"
}

test "two commands at once act as if one ran after the other" (
  first: Concurrent,
  second: Concurrent,
  has_waiting: Bool,
) {
  with_store(() => {
    _ = output("join s")
    if has_waiting { _ = output("add s tuesday.csv") }
    check_concurrent(first.arguments, second.arguments, reads: ["status s", "pairs s"])
  })
}

test "a report at another threshold sees the store before another command, or after it" (
  other: Concurrent,
  tried: Percent,
) {
  with_store(() => {
    _ = output("join s")
    check_concurrent("pairs s --threshold {tried}", other.arguments, reads: ["status s", "pairs s"])
  })
}

test "a repair takes its turn with another command" (other: Concurrent) {
  with_store(() => {
    _ = output("join s")
    write_file("s/pairs-1.log", "junk")
    check_concurrent("reindex s", other.arguments, reads: ["status s", "responses s"])
  })
}

test "a change to the letters takes its turn with any other command" {
  change = each("add-letter s Library road.txt", "remove-letter s Library")
  other = each(
    "add-letter s Road road.txt",
    "remove-letter s Library",
    "add s late.csv",
    "join s",
    "reindex s",
    "campaigns s",
    "passages s",
  )
  (first, second) = each((change, other), (other, change))
  with_letter(() => {
    _ = output("add s tuesday.csv")
    check_concurrent(first, second, reads: ["campaigns s", "status s"])
  })
}
