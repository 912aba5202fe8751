// Commands that meet a kill, a power cut or a failing disk.
import server/scenarios {
  check_all_or_nothing, read_file_bytes, remove_file, run_command, write_file,
}
import ../main { monday, output, week_of_pairs, with_letter, with_store, with_tool }

with scenarios

test "an init that was cut short can be run again" {
  with_tool(() => {
    var has_succeeded = false
    simulate(() => has_succeeded = run_command("init s").exit_code == 0)

    // One that didn't succeed may still have got far enough to make the store.
    if run_command("add s monday.csv").exit_code != 0 {
      expect not has_succeeded
      _ = output("init s")
      _ = output("add s monday.csv")
    }

    expect output("responses s") == monday
  })
}

test "whatever fails, a file is added whole or not at all" {
  with_store(() => check_all_or_nothing("add s tuesday.csv", reads: ["status s", "responses s"]))
}

test "whatever fails, a batch is committed whole or not at all" {
  has_earlier_batch = each(false, true)
  with_store(() => {
    if has_earlier_batch { _ = output("join s") }
    _ = output("add s tuesday.csv")
    check_all_or_nothing("join s", reads: ["status s", "pairs s"])
  })
}

test "a join of many batches survives kills, power cuts and a failing disk" {
  with_store(() => {
    _ = output("add s tuesday.csv")
    simulate(() => {
      for _ in 0..2 { _ = run_command("join s --batch-size 2") }
    })

    expect output("join s") == "5 joined, 0 waiting, 2 pairs\n"
    expect output("pairs s") == week_of_pairs
  })
}

test "whatever fails, the index is the old one or the new one" {
  with_store(() => {
    _ = output("join s")
    check_all_or_nothing("reindex s --threshold 90", reads: ["status s", "pairs s", "responses s"])
  })
}

test "a repair survives kills, power cuts and a failing disk" {
  with_store(() => {
    _ = output("add s tuesday.csv")
    _ = output("join s")
    write_file("s/words-1.log", "junk")
    remove_file("s/pairs-1.log")
    var has_reindexed = false
    simulate(() => {
      has_reindexed = run_command("reindex s").exit_code == 0
      _ = run_command("join s --batch-size 3")
    })

    early = run_command("pairs s")
    expect early.stdout == if early.exit_code == 0 { week_of_pairs } else { "" }

    if not has_reindexed { _ = output("reindex s") }
    expect output("join s") == "5 joined, 0 waiting, 2 pairs\n"
    expect output("pairs s") == week_of_pairs
    expect read_file_bytes("s/words-1.log") is none
  })
}

test "whatever fails, a store's first letter is stored whole or not at all" {
  with_store(() => check_all_or_nothing("add-letter s Road road.txt", reads: ["campaigns s"]))
}

test "whatever fails, a letter is stored or removed whole or not at all" {
  command =
    each("add-letter s Road road.txt", "add-letter s Library road.txt", "remove-letter s Library")
  with_letter(() => check_all_or_nothing(command, reads: ["campaigns s", "pairs s"]))
}

test "whatever fails, another command leaves the letters as they were" {
  command = each("add s tuesday.csv", "reindex s")
  with_letter(() => check_all_or_nothing(command, reads: ["campaigns s", "status s"]))
}
