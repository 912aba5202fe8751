// These tests run the real main on a simulated machine.
import server/scenarios {
  CommandResult, check_all_or_nothing, check_concurrent, run_command, write_file,
}

const monday = """
  id,text
  ann,Please keep our town library open on every single Sunday
  bob,Build a bypass
  cat,"Please keep our town library open, on every single Saturday!"

  """

const tuesday = """
  id,text
  dan,Please keep our village library open on every single Saturday
  eve,

  """

fn with_tool(scene: fn()) {
  files: List<(Str, [u8])> = [("monday.csv", monday), ("tuesday.csv", tuesday)]
  scenarios.run(main, autostart: false, files: files, scene)
}

// Starts with a store called s, which has Monday's responses.
fn with_store(scene: fn()) {
  with_tool(() => {
    _ = output("init s")
    _ = output("add s monday.csv")
    scene()
  })
}

// Runs a command that has to succeed, and returns what it printed.
fn output(arguments: Str) -> Text {
  finished = run_command(arguments)
  expect finished.exit_code == 0 and finished.stderr == ""
  finished.stdout
}

fn expect_refusal(arguments: Str, message: Str) {
  expect run_command(arguments) == CommandResult { exit_code: 1, stderr: "akin: {message}\n" }
}

test "a store keeps its threshold" with scenarios {
  with_tool(() => {
    expect output("init usual") == ""
    expect output("init loose --threshold 55") == ""
    expect output("status usual").starts_with("threshold: 80%\n")
    expect output("status loose").starts_with("threshold: 55%\n")
  })
}

test "a threshold is a whole percentage" with scenarios {
  threshold = each("0", "101", "0.8")
  with_tool(() => {
    expect run_command("init s --threshold {threshold}").exit_code == 2
  })
}

test "init never overwrites anything" with scenarios {
  with_tool(() => {
    _ = output("init s")
    expect_refusal("init s --threshold 10", `"s" isn't empty`)
    expect output("status s").starts_with("threshold: 80%\n")
  })
}

test "of two inits at once, only one succeeds" with scenarios {
  with_tool(() => check_concurrent("init s", "init s --threshold 10", reads: ["status s"]))
}

test "a missing or damaged manifest is reported" with scenarios {
  with_tool(() => {
    expect_refusal(
      "status s",
      "\"s\" isn't a store, since it has no manifest (`akin init` makes a store)",
    )
    _ = output("init s")
    write_file("s/manifest", "")
    expect_refusal(
      "status s",
      `"s/manifest" is damaged or missing, so restore the store from a backup`,
    )
  })
}

test "responses are kept as they came, and adding them again changes nothing" with scenarios {
  with_store(() => {
    expect output("add s tuesday.csv") == "2 added, 0 already stored, 5 in all\n"
    expect output("add s monday.csv") == "0 added, 3 already stored, 5 in all\n"
    expect output("responses s") == monday + tuesday.trim_prefix("id,text\n")
  })
}

test "responses can come from standard input, under other headings" with scenarios {
  with_store(() => {
    added = run_command("add s - --id-column ref --text-column view", input: "View,Ref\n=1+1,x\n")
    expect added == CommandResult { stdout: "1 added, 0 already stored, 4 in all\n" }
    expect output("responses s").ends_with("\n\"x\",\"'=1+1\"\n")
  })
}

test "a file with one bad row adds nothing" with scenarios {
  with_store(() => {
    write_file("changed.csv", "id,text\nzoe,Hello\nbob,Build two\n")
    expect_refusal("add s changed.csv", "the id bob is already stored, with a different text")
    write_file("latin.csv", concat(["id,text\nzoe,Hello\nyan,caf", [0xe9]]))
    expect_refusal("add s latin.csv", "the file isn't UTF-8, so save it as CSV UTF-8")
    expect output("responses s") == monday
  })
}

test "whatever fails, a file is added whole or not at all" with scenarios {
  with_store(() => check_all_or_nothing("add s tuesday.csv", reads: ["status s", "responses s"]))
}

test "two files that are added at once are both kept" with scenarios {
  with_tool(() => {
    _ = output("init s")
    check_concurrent("add s monday.csv", "add s tuesday.csv", reads: ["responses s"])
  })
}
