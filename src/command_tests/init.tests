// Making a store.
import server/scenarios { run_command }
import ../main { expect_refusal, output, with_tool }

with scenarios

test "a store keeps its threshold" {
  with_tool(() => {
    expect output("init usual") == ""
    expect output("init loose --threshold 55") == ""
    expect output("status usual").starts_with("threshold: 80%\n")
    expect output("status loose").starts_with("threshold: 55%\n")
  })
}

test "a threshold is a whole percentage" {
  command = each("init", "pairs", "groups", "words")
  threshold = each("0", "101", "0.8", "-1", "80%", "")
  with_tool(() => {
    expect run_command("{command} s --threshold {threshold}").exit_code == 2
  })
}

test "init never overwrites anything" {
  with_tool(() => {
    _ = output("init s")
    expect_refusal("init s --threshold 10", `"s" isn't empty`)
    expect output("status s").starts_with("threshold: 80%\n")
  })
}
