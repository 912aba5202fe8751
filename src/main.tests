// What the tests in command_tests/ share. They run the real main on a simulated machine.
import file_details
import server/scenarios {
  CommandResult, check_all_or_nothing, check_concurrent, read_file_bytes, remove_file, run_command,
  write_file,
}

pub const monday = """
  id,text
  ann,Please keep our town library open on every single Sunday
  bob,Build a bypass
  cat,"Please keep our town library open, on every single Saturday!"

  """

pub const tuesday = """
  id,text
  dan,Please keep our village library open on every single Saturday
  eve,

  """

pub const week_of_pairs = """
  earlier,later,shared,combined,percent
  ann,cat,9,11,81
  cat,dan,9,11,81

  """

const library = "Please keep our town library open on every single Sunday."
pub const road = "Build a bypass!"

// These try a figure below the store's, its own, and one above it.
pub const trials: List<Text> = ["pairs", "groups", "words"].flat_map(report => {
  [1, 80, 100].map(threshold => "{report} s --threshold {threshold}")
})

pub const without_letters = ["status s", "responses s", "pairs s", "groups s", "words s"]

pub fn with_tool(scene: fn()) {
  files: List<(Str, [u8])> = [
    ("monday.csv", monday),
    ("tuesday.csv", tuesday),
    ("late.csv", "id,text\nfay,Build a bypass\n"),
    ("library.txt", library),
    ("road.txt", road),
  ]

  scenarios.run(main, autostart: false, files: files, scene)
}

// Starts with a store called s, which has Monday's responses.
pub fn with_store(scene: fn()) {
  with_tool(() => {
    _ = output("init s")
    _ = output("add s monday.csv")
    scene()
  })
}

// Starts with Monday's responses, joined, and a letter called Library.
pub fn with_letter(scene: fn()) {
  with_store(() => {
    _ = output("join s")
    expect output("add-letter s Library library.txt") == "1 letter\n"
    scene()
  })
}

// Runs a command that has to succeed, and returns what it printed.
pub fn output(arguments: Str) -> Text {
  finished = run_command(arguments)
  expect finished.exit_code == 0 and finished.stderr == ""
  finished.stdout
}

pub fn expect_refusal(arguments: Str, message: Str, input: Str = "") {
  expect run_command(arguments, input)
    == CommandResult { exit_code: 1, stderr: "akin: {message}\n" }
}

pub fn advises_join(joined: Int, received: Int) -> Text {
  "only {joined} of {received} responses are joined, so run `akin join` first"
}

pub fn files_in(folder: Path) -> Map<Text, List<u8>> {
  scenarios.main_host().run_function(() => {
    Map.of(io.list_names(folder), name => (copy name, io.read("{folder}/{name}")))
  })
}

// Stores a letter as an earlier release did, even if it has a NUL.
pub fn store_unchecked(name: Str, letter: Str) {
  _ = scenarios.main_host().run_function(() => store.change_letters("s", :put(name, letter)))
}

pub fn quoted(cell: Str) -> Text { "\"" + cell.replace("\"", "\"\"") + "\"" }

fn advises_backup(file: Str) -> Text {
  "\"{file}\" is damaged or missing, so restore the store from a backup"
}

test "of two inits at once, only one succeeds" with scenarios {
  with_tool(() => check_concurrent("init s", "init s --threshold 10", reads: ["status s"]))
}

test "an init that was cut short can be run again" with scenarios {
  with_tool(() => {
    var has_succeeded = false
    simulate(() => has_succeeded = run_command("init s").exit_code == 0)

    // One that didn't succeed may still have got far enough to make the store.
    if run_command("add s monday.csv").exit_code != 0 {
      expect not has_succeeded
      _ = output("init s")
      _ = output("add s monday.csv")
    }

    expect output("responses s") == monday
  })
}

test "a missing or damaged manifest is reported" with scenarios {
  with_tool(() => {
    expect_refusal(
      "status s",
      "\"s\" isn't a store, since it has no manifest (`akin init` makes a store)",
    )
    _ = output("init s")
    write_file("s/manifest", "")
    expect_refusal("status s", advises_backup("s/manifest"))
  })
}

test "whatever fails, a file is added whole or not at all" with scenarios {
  with_store(() => check_all_or_nothing("add s tuesday.csv", reads: ["status s", "responses s"]))
}

test "two files that are added at once are both kept" with scenarios {
  with_tool(() => {
    _ = output("init s")
    check_concurrent("add s monday.csv", "add s tuesday.csv", reads: ["responses s"])
  })
}

test "whatever fails, a batch is committed whole or not at all" with scenarios {
  has_earlier_batch = each(false, true)
  with_store(() => {
    if has_earlier_batch { _ = output("join s") }
    _ = output("add s tuesday.csv")
    check_all_or_nothing("join s", reads: ["status s", "pairs s"])
  })
}

test "a new index has its own threshold, and the same responses" with scenarios {
  with_store(() => {
    _ = output("join s")
    expect output("reindex s --threshold 82") == "0 joined, 3 waiting, 0 pairs\n"
    expect read_file_bytes("s/words-1.log") is none and read_file_bytes("s/pairs-1.log") is none
    expect output("join s") == "3 joined, 0 waiting, 0 pairs\n"
    _ = output("reindex s")
    expect output("status s").starts_with("threshold: 82%\n")
    expect output("responses s") == monday
  })
}

test "whatever fails, the index is the old one or the new one" with scenarios {
  with_store(() => {
    _ = output("join s")
    check_all_or_nothing("reindex s --threshold 90", reads: ["status s", "pairs s", "responses s"])
  })
}

table Concurrent | arguments: Str {
  add            | "add s late.csv"
  join           | "join s"
  reindex        | "reindex s --threshold 90"
  status         | "status s"
  pairs          | "pairs s"
}

test "two commands at once act as if one ran after the other" (
  first: Concurrent,
  second: Concurrent,
  has_waiting: Bool,
) with scenarios {
  with_store(() => {
    _ = output("join s")
    if has_waiting { _ = output("add s tuesday.csv") }
    check_concurrent(first.arguments, second.arguments, reads: ["status s", "pairs s"])
  })
}

test "a join of many batches survives kills, power cuts and a failing disk" with scenarios {
  with_store(() => {
    _ = output("add s tuesday.csv")
    simulate(() => {
      for _ in 0..2 { _ = run_command("join s --batch-size 2") }
    })

    expect output("join s") == "5 joined, 0 waiting, 2 pairs\n"
    expect output("pairs s") == week_of_pairs
  })
}

// A position wraps round the file, so -1 is that of its last byte.
type Damage = removed | cut(i16) | flipped(i16) | overwritten(List<u8>) | extended(List<u8>)

const damage_at_the_ends: List<Damage> = [:flipped(0), :flipped(-1), :cut(0), :cut(-1)]

// Returns whether the file has lost any of what it held.
fn inflict(damage: Damage, file: Str) -> Bool {
  sound = read_file_bytes(file) else panic("a command wrote it")
  match damage {
    :removed => remove_file(file)
    :cut(position) => write_file(file, sound[..Int(position).floor_mod(sound.size)])
    :flipped(position) => {
      var contents = copy sound
      contents[Int(position).floor_mod(sound.size)] ^= 1
      write_file(file, contents)
    }
    :overwritten(junk) => write_file(file, junk)
    :extended(junk) => write_file(file, sound + junk)
  }

  not (read_file_bytes(file) is some(left) and left.starts_with(sound))
}

const needing_the_index: List<Text> =
  trials + ["add s tuesday.csv", "join s", "pairs s", "groups s", "words s", "status s"]

const needing_the_letters = [
  "add-letter s Road road.txt",
  "remove-letter s Library",
  "campaigns s",
  "passages s",
]

test "every command refuses damaged responses or a damaged manifest, and changes nothing"
    with scenarios {
  file = each("s/manifest", "s/responses.log")
  damage = each(damage_at_the_ends)
  is_index_damaged_too = each(false, true)
  with_store(() => {
    _ = output("join s --batch-size 2")
    expect inflict(damage, file)
    if is_index_damaged_too { expect inflict(damage, "s/words-1.log") }
    before = files_in("s")

    message = advises_backup(file)
    for command in needing_the_index { expect_refusal(command, message) }
    for command in ["responses s", "reindex s"] { expect_refusal(command, message) }
    for command in needing_the_letters { expect_refusal(command, message) }
    expect files_in("s") == before
  })
}

test "every command that needs the index refuses a damaged one" with scenarios {
  file = each("s/words-1.log", "s/pairs-1.log")
  damage = each(damage_at_the_ends)
  with_store(() => {
    _ = output("join s --batch-size 2")
    expect inflict(damage, file)
    expect_reindex_advised(file)
    expect output("responses s") == monday
    expect output("reindex s") == "0 joined, 3 waiting, 0 pairs\n"
  })
}

fn expect_reindex_advised(file: Str) {
  for command in needing_the_index {
    expect_refusal(command, "\"{file}\" is damaged or missing, so run `akin reindex`")
  }
}

test "a store that has lost its pairs log lists its responses, and can be repaired" with scenarios {
  with_store(() => {
    _ = output("add s tuesday.csv")
    _ = output("join s")
    remove_file("s/pairs-1.log")
    expect output("responses s") == monday + tuesday.trim_prefix("id,text\n")
    expect_reindex_advised("s/pairs-1.log")

    expect output("reindex s") == "0 joined, 5 waiting, 0 pairs\n"
    _ = output("join s")
    expect output("pairs s") == week_of_pairs
  })
}

test "a store with trademarks and bullets is exported and repaired after damage" with scenarios {
  file = """
    id,text
    @bob,"My reasons:
    - cost, mostly
    - the ""new"" route"
    R2,Keep the Blue Badge™ for 1½ hours
    R3,Keep the Blue Badge for 1 1/2 hours
    R4,- No

    """

  with_tool(() => {
    expect output("init s") == ""
    write_file("in.csv", file)
    expect output("add s in.csv") == "4 added, 0 already stored, 4 in all\n"
    expect output("join s") == "4 joined, 0 waiting, 1 pair\n"

    write_file("s/pairs-1.log", "junk\n")
    expect_reindex_advised("s/pairs-1.log")
    expect output("responses s --exact") == file
    expect output("reindex s") == "0 joined, 4 waiting, 0 pairs\n"
    expect output("join s") == "4 joined, 0 waiting, 1 pair\n"
    expect output("pairs s") == "earlier,later,shared,combined,percent\nR2,R3,8,8,100\n"
  })
}

type Batches = Int where 1 <= it <= 3

test "whatever befalls an index, reindex and join give an undamaged store's reports" (
  to_words: Damage?,
  to_pairs: Damage?,
  batches: Batches,
  threshold: Percent?,
) with scenarios {
  with_tool(() => {
    for name in ["s", "twin"] {
      _ = output("init {name} --threshold 60")
      for day in ["monday", "tuesday"] { _ = output("add {name} {day}.csv") }
      _ = output("join {name} --batch-size 2 --max-batches {batches}")
    }

    var damaged = List<Str>()
    for (file, fate) in [("s/words-1.log", to_words), ("s/pairs-1.log", to_pairs)] {
      if fate is some(damage) and inflict(damage, file) { damaged.push(file) }
    }

    if damaged.first() is some(file) { expect_reindex_advised(file) }
    expect output("responses s") == output("responses twin")
    expect output("responses s --exact") == output("responses twin --exact")
    option = if threshold is some(percent) { " --threshold {percent}" } else { "" }
    for name in ["s", "twin"] {
      expect output("reindex {name}{option}") == "0 joined, 5 waiting, 0 pairs\n"
    }

    expect output("status s").starts_with("threshold: {threshold else 60}%\n")
    for command in ["join", "pairs", "groups", "words", "status"] {
      expect output("{command} s") == output("{command} twin")
    }
  })
}

test "a repair survives kills, power cuts and a failing disk" with scenarios {
  with_store(() => {
    _ = output("add s tuesday.csv")
    _ = output("join s")
    write_file("s/words-1.log", "junk")
    remove_file("s/pairs-1.log")
    var has_reindexed = false
    simulate(() => {
      has_reindexed = run_command("reindex s").exit_code == 0
      _ = run_command("join s --batch-size 3")
    })

    early = run_command("pairs s")
    expect early.stdout == if early.exit_code == 0 { week_of_pairs } else { "" }

    if not has_reindexed { _ = output("reindex s") }
    expect output("join s") == "5 joined, 0 waiting, 2 pairs\n"
    expect output("pairs s") == week_of_pairs
    expect read_file_bytes("s/words-1.log") is none
  })
}

test "a repair takes its turn with another command" (other: Concurrent) with scenarios {
  with_store(() => {
    _ = output("join s")
    write_file("s/pairs-1.log", "junk")
    check_concurrent("reindex s", other.arguments, reads: ["status s", "responses s"])
  })
}

test "damaged letters stop just the commands that use them" with scenarios {
  damage = each(damage_at_the_ends)
  with_letter(() => {
    reports = without_letters.map(command => output(command))
    expect inflict(damage, "s/letters.log")
    for command in ["reindex s", "join s"] { _ = output(command) }
    expect without_letters.map(command => output(command)) == reports

    before = files_in("s")
    for command in needing_the_letters { expect_refusal(command, advises_backup("s/letters.log")) }
    expect files_in("s") == before
  })
}

test "a damaged index stops no command that uses letters" with scenarios {
  with_letter(() => {
    write_file("s/words-1.log", "junk")
    remove_file("s/pairs-1.log")
    for command in needing_the_letters { _ = output(command) }
    expect_reindex_advised("s/words-1.log")
  })
}

test "whatever fails, a letter is stored or removed whole or not at all" with scenarios {
  command =
    each("add-letter s Road road.txt", "add-letter s Library road.txt", "remove-letter s Library")
  with_letter(() => check_all_or_nothing(command, reads: ["campaigns s", "pairs s"]))
}

test "whatever fails, a store's first letter is stored whole or not at all" with scenarios {
  with_store(() => check_all_or_nothing("add-letter s Road road.txt", reads: ["campaigns s"]))
}

test "whatever fails, another command leaves the letters as they were" with scenarios {
  command = each("add s tuesday.csv", "reindex s")
  with_letter(() => check_all_or_nothing(command, reads: ["campaigns s", "status s"]))
}

test "a change to the letters takes its turn with any other command" with scenarios {
  change = each("add-letter s Library road.txt", "remove-letter s Library")
  other = each(
    "add-letter s Road road.txt",
    "remove-letter s Library",
    "add s late.csv",
    "join s",
    "reindex s",
    "campaigns s",
    "passages s",
  )
  (first, second) = each((change, other), (other, change))
  with_letter(() => {
    _ = output("add s tuesday.csv")
    check_concurrent(first, second, reads: ["campaigns s", "status s"])
  })
}

test "whatever befalls the letters, they're reported as they were stored or not at all" (
  damage: Damage,
) with scenarios {
  with_letter(() => {
    _ = output("add-letter s Road road.txt")
    sound = output("campaigns s")
    if inflict(damage, "s/letters.log") {
      for command in needing_the_letters {
        expect_refusal(command, advises_backup("s/letters.log"))
      }
    } else {
      expect output("campaigns s") == sound
    }
  })
}

test "a report at another threshold sees the store before another command, or after it" (
  other: Concurrent,
  tried: Percent,
) with scenarios {
  with_store(() => {
    _ = output("join s")
    check_concurrent("pairs s --threshold {tried}", other.arguments, reads: ["status s", "pairs s"])
  })
}

// Makes hard links to these files of a store, and real copies of the others.
fn copy_store(from: Path, to: Path, linked: [Text]) {
  scenarios.main_host().run_function(() => {
    io.remove_tree(to)
    io.make_folders(to)
    for name in io.list_names(from) {
      if linked.has(name) {
        file_details.make_hard_link("{from}/{name}", "{to}/{name}")
      } else {
        io.copy_file("{from}/{name}", "{to}/{name}")
      }
    }
  })
}

fn advises_real_copy(file: Str) -> Text {
  "\"{file}\" has another hard link, so make a real copy of the store"
}

test "stores that are hard links to each other can be read, but not written" with scenarios {
  with_letter(() => {
    before = files_in("s")
    copy_store("s", "linked", before.keys())
    for name in ["s", "linked"] {
      expect_refusal("add {name} tuesday.csv", advises_real_copy("{name}/responses.log"))
    }

    expect files_in("s") == before and files_in("linked") == before
    for report in ["status", "responses", "pairs", "groups", "words", "campaigns", "passages"] {
      expect output("{report} linked") == output("{report} s")
    }

    copy_store("s", "linked", [])
    for name in ["s", "linked"] {
      expect output("add {name} tuesday.csv") == "2 added, 0 already stored, 5 in all\n"
    }
  })
}

// Runs a command on one store, and checks it against the same command on a real copy.
fn expect_kept_apart(command: Str, name: Path, other: Path, linked: [Text]) {
  (before, others) = (files_in(name), files_in(other))
  copy_store(name, "real", [])
  unhindered = run_command(command.replace("STORE", "real"))
  after = files_in("real")

  // The manifest is replaced whole, and `reindex` removes a store's links to its old index.
  shared_logs = linked.filter(file => file != "manifest" and others.has(file) and after.has(file))
  written = shared_logs.filter(file => after[file] != before[file])

  finished = run_command(command.replace("STORE", "{name}"))
  expect files_in(other) == others
  if written.is_empty() {
    expect finished == unhindered and files_in(name) == after
  } else {
    expect finished.exit_code == 1 and finished.stdout == "" and files_in(name) == before
    expect written.any(file => finished.stderr == "akin: {advises_real_copy("{name}/{file}")}\n")
  }
}

table Write     | arguments: Str {
  add           | "add STORE tuesday.csv"
  add_nothing   | "add STORE monday.csv"
  join          | "join STORE"
  reindex       | "reindex STORE"
  add_letter    | "add-letter STORE Road road.txt"
  remove_letter | "remove-letter STORE Library"
}

test "whichever files two stores share, just the commands that would write into one are refused" (
  which: u8,
  turns: List<(Write, Bool)>,
) with scenarios {
  with_letter(() => {
    for command in ["reindex s", "join s --batch-size 2 --max-batches 1"] { _ = output(command) }
    var linked = List<Text>()
    for at, file in files_in("s").keys() {
      if (Int(which) >> at) & 1 == 0 { linked.push(file) }
    }

    copy_store("s", "t", linked)
    for (write, is_on_copy) in turns {
      if is_on_copy {
        expect_kept_apart(write.arguments, "t", "s", linked)
      } else {
        expect_kept_apart(write.arguments, "s", "t", linked)
      }
    }
  })
}

test "a command that's refused for a hard link doesn't clear up after a killed reindex"
    with scenarios {
  write = each(Write.all)
  with_letter(() => {
    _ = output("reindex s")
    write_file("s/pairs-1.log", "left over")
    linked = files_in("s").keys()
    copy_store("s", "t", linked)
    expect_kept_apart(write.arguments, "s", "t", linked)
  })
}
