// What the tests in command_tests/ share. They run the real main on a simulated machine.
import server/scenarios { CommandResult, run_command }

pub const monday = """
  id,text
  ann,Please keep our town library open on every single Sunday
  bob,Build a bypass
  cat,"Please keep our town library open, on every single Saturday!"

  """

pub const tuesday = """
  id,text
  dan,Please keep our village library open on every single Saturday
  eve,

  """

pub const week_of_pairs = """
  earlier,later,shared,combined,percent
  ann,cat,9,11,81
  cat,dan,9,11,81

  """

const library = "Please keep our town library open on every single Sunday."
pub const road = "Build a bypass!"

// These try a figure below the store's, its own, and one above it.
pub const trials: List<Text> = ["pairs", "groups", "words"].flat_map(report => {
  [1, 80, 100].map(threshold => "{report} s --threshold {threshold}")
})

pub const without_letters = ["status s", "responses s", "pairs s", "groups s", "words s"]

pub fn with_tool(scene: fn()) {
  files: List<(Str, [u8])> = [
    ("monday.csv", monday),
    ("tuesday.csv", tuesday),
    ("late.csv", "id,text\nfay,Build a bypass\n"),
    ("library.txt", library),
    ("road.txt", road),
  ]

  scenarios.run(main, autostart: false, files: files, scene)
}

// Starts with a store called s, which has Monday's responses.
pub fn with_store(scene: fn()) {
  with_tool(() => {
    _ = output("init s")
    _ = output("add s monday.csv")
    scene()
  })
}

// Starts with Monday's responses, joined, and a letter called Library.
pub fn with_letter(scene: fn()) {
  with_store(() => {
    _ = output("join s")
    expect output("add-letter s Library library.txt") == "1 letter\n"
    scene()
  })
}

// Runs a command that has to succeed, and returns what it printed.
pub fn output(arguments: Str) -> Text {
  finished = run_command(arguments)
  expect finished.exit_code == 0 and finished.stderr == ""
  finished.stdout
}

pub fn expect_refusal(arguments: Str, message: Str, input: Str = "") {
  expect run_command(arguments, input)
    == CommandResult { exit_code: 1, stderr: "akin: {message}\n" }
}

pub fn advises_join(joined: Int, received: Int) -> Text {
  "only {joined} of {received} responses are joined, so run `akin join` first"
}

pub fn files_in(folder: Path) -> Map<Text, List<u8>> {
  scenarios.main_host().run_function(() => {
    Map.of(io.list_names(folder), name => (copy name, io.read("{folder}/{name}")))
  })
}

// Stores a letter as an earlier release did, even if it has a NUL.
pub fn store_unchecked(name: Str, letter: Str) {
  _ = scenarios.main_host().run_function(() => {
    var writer = store.open_to_write("s")
    writer.change_letters(:put(name, letter))
  })
}

pub fn quoted(cell: Str) -> Text { "\"" + cell.replace("\"", "\"\"") + "\"" }
