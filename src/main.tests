// These tests run the real main on a simulated machine.
import server/scenarios { CommandResult, check_concurrent, run_command, write_file }

fn with_tool(scene: fn()) { scenarios.run(main, autostart: false, scene) }

// Runs a command that has to succeed, and returns what it printed.
fn output(arguments: Str) -> Text {
  finished = run_command(arguments)
  expect finished.exit_code == 0 and finished.stderr == ""
  finished.stdout
}

fn expect_refusal(arguments: Str, message: Str) {
  expect run_command(arguments) == CommandResult { exit_code: 1, stderr: "akin: {message}\n" }
}

test "a store keeps its threshold" with scenarios {
  with_tool(() => {
    expect output("init usual") == ""
    expect output("init loose --threshold 55") == ""
    expect output("status usual").starts_with("threshold: 80%\n")
    expect output("status loose").starts_with("threshold: 55%\n")
  })
}

test "a threshold is a whole percentage" with scenarios {
  threshold = each("0", "101", "0.8")
  with_tool(() => {
    expect run_command("init s --threshold {threshold}").exit_code == 2
  })
}

test "init never overwrites anything" with scenarios {
  with_tool(() => {
    _ = output("init s")
    expect_refusal("init s --threshold 10", `"s" isn't empty`)
    expect output("status s").starts_with("threshold: 80%\n")
  })
}

test "of two inits at once, only one succeeds" with scenarios {
  with_tool(() => check_concurrent("init s", "init s --threshold 10", reads: ["status s"]))
}

test "a missing or damaged manifest is reported" with scenarios {
  with_tool(() => {
    expect_refusal(
      "status s",
      "\"s\" isn't a store, since it has no manifest (`akin init` makes a store)",
    )
    _ = output("init s")
    write_file("s/manifest", "")
    expect_refusal(
      "status s",
      `"s/manifest" is damaged or missing, so restore the store from a backup`,
    )
  })
}
