// Refusing damaged files, and repairing an index.
import server/scenarios { read_file_bytes, remove_file, write_file }
import ../main {
  expect_refusal, files_in, monday, output, trials, tuesday, week_of_pairs, with_letter, with_store,
  with_tool, without_letters,
}
import ../similarity { Percent }

with scenarios

// A position wraps round the file, so -1 is that of its last byte.
type Damage = removed | cut(i16) | flipped(i16) | overwritten(List<u8>) | extended(List<u8>)

const damage_at_the_ends: List<Damage> = [:flipped(0), :flipped(-1), :cut(0), :cut(-1)]

// Returns whether the file has lost any of what it held.
fn inflict(damage: Damage, file: Str) -> Bool {
  sound = read_file_bytes(file) else panic("a command wrote it")
  match damage {
    :removed => remove_file(file)
    :cut(position) => write_file(file, sound[..Int(position).floor_mod(sound.size)])
    :flipped(position) => {
      var contents = copy sound
      contents[Int(position).floor_mod(sound.size)] ^= 1
      write_file(file, contents)
    }
    :overwritten(junk) => write_file(file, junk)
    :extended(junk) => write_file(file, sound + junk)
  }

  not (read_file_bytes(file) is some(left) and left.starts_with(sound))
}

const needing_the_index: List<Text> =
  trials + ["add s tuesday.csv", "join s", "pairs s", "groups s", "words s", "status s"]

const needing_the_letters = [
  "add-letter s Road road.txt",
  "remove-letter s Library",
  "campaigns s",
  "passages s",
]

fn advises_backup(file: Str) -> Text {
  "\"{file}\" is damaged or missing, so restore the store from a backup"
}

fn expect_reindex_advised(file: Str) {
  for command in needing_the_index {
    expect_refusal(command, "\"{file}\" is damaged or missing, so run `akin reindex`")
  }
}

test "a missing or damaged manifest is reported" {
  with_tool(() => {
    expect_refusal(
      "status s",
      "\"s\" isn't a store, since it has no manifest (`akin init` makes a store)",
    )
    _ = output("init s")
    write_file("s/manifest", "")
    expect_refusal("status s", advises_backup("s/manifest"))
  })
}

test "every command refuses damaged responses or a damaged manifest, and changes nothing" {
  file = each("s/manifest", "s/responses.log")
  damage = each(damage_at_the_ends)
  is_index_damaged_too = each(false, true)
  with_store(() => {
    _ = output("join s --batch-size 2")
    expect inflict(damage, file)
    if is_index_damaged_too { expect inflict(damage, "s/words-1.log") }
    before = files_in("s")

    message = advises_backup(file)
    for command in needing_the_index { expect_refusal(command, message) }
    for command in ["responses s", "reindex s"] { expect_refusal(command, message) }
    for command in needing_the_letters { expect_refusal(command, message) }
    expect files_in("s") == before
  })
}

test "every command that needs the index refuses a damaged one" {
  file = each("s/words-1.log", "s/pairs-1.log")
  damage = each(damage_at_the_ends)
  with_store(() => {
    _ = output("join s --batch-size 2")
    expect inflict(damage, file)
    expect_reindex_advised(file)
    expect output("responses s") == monday
    expect output("reindex s") == "0 joined, 3 waiting, 0 pairs\n"
  })
}

test "a damaged index stops no command that uses letters" {
  with_letter(() => {
    write_file("s/words-1.log", "junk")
    remove_file("s/pairs-1.log")
    for command in needing_the_letters { _ = output(command) }
    expect_reindex_advised("s/words-1.log")
  })
}

test "a store that has lost its pairs log lists its responses, and can be repaired" {
  with_store(() => {
    _ = output("add s tuesday.csv")
    _ = output("join s")
    remove_file("s/pairs-1.log")
    expect output("responses s") == monday + tuesday.trim_prefix("id,text\n")
    expect_reindex_advised("s/pairs-1.log")

    expect output("reindex s") == "0 joined, 5 waiting, 0 pairs\n"
    _ = output("join s")
    expect output("pairs s") == week_of_pairs
  })
}

test "a store with trademarks and bullets is exported and repaired after damage" {
  file = """
    id,text
    @bob,"My reasons:
    - cost, mostly
    - the ""new"" route"
    R2,Keep the Blue Badge™ for 1½ hours
    R3,Keep the Blue Badge for 1 1/2 hours
    R4,- No

    """

  with_tool(() => {
    expect output("init s") == ""
    write_file("in.csv", file)
    expect output("add s in.csv") == "4 added, 0 already stored, 4 in all\n"
    expect output("join s") == "4 joined, 0 waiting, 1 pair\n"

    write_file("s/pairs-1.log", "junk\n")
    expect_reindex_advised("s/pairs-1.log")
    expect output("responses s --exact") == file
    expect output("reindex s") == "0 joined, 4 waiting, 0 pairs\n"
    expect output("join s") == "4 joined, 0 waiting, 1 pair\n"
    expect output("pairs s") == "earlier,later,shared,combined,percent\nR2,R3,8,8,100\n"
  })
}

type Batches = Int where 1 <= it <= 3

test "whatever befalls an index, reindex and join give an undamaged store's reports" (
  to_words: Damage?,
  to_pairs: Damage?,
  batches: Batches,
  threshold: Percent?,
) {
  with_tool(() => {
    for name in ["s", "twin"] {
      _ = output("init {name} --threshold 60")
      for day in ["monday", "tuesday"] { _ = output("add {name} {day}.csv") }
      _ = output("join {name} --batch-size 2 --max-batches {batches}")
    }

    var damaged = List<Str>()
    for (file, fate) in [("s/words-1.log", to_words), ("s/pairs-1.log", to_pairs)] {
      if fate is some(damage) and inflict(damage, file) { damaged.push(file) }
    }

    if damaged.first() is some(file) { expect_reindex_advised(file) }
    expect output("responses s") == output("responses twin")
    expect output("responses s --exact") == output("responses twin --exact")
    option = if threshold is some(percent) { " --threshold {percent}" } else { "" }
    for name in ["s", "twin"] {
      expect output("reindex {name}{option}") == "0 joined, 5 waiting, 0 pairs\n"
    }

    expect output("status s").starts_with("threshold: {threshold else 60}%\n")
    for command in ["join", "pairs", "groups", "words", "status"] {
      expect output("{command} s") == output("{command} twin")
    }
  })
}

test "damaged letters stop just the commands that use them" {
  damage = each(damage_at_the_ends)
  with_letter(() => {
    reports = without_letters.map(command => output(command))
    expect inflict(damage, "s/letters.log")
    for command in ["reindex s", "join s"] { _ = output(command) }
    expect without_letters.map(command => output(command)) == reports

    before = files_in("s")
    for command in needing_the_letters { expect_refusal(command, advises_backup("s/letters.log")) }
    expect files_in("s") == before
  })
}

test "whatever befalls the letters, they're reported as they were stored or not at all" (
  damage: Damage,
) {
  with_letter(() => {
    _ = output("add-letter s Road road.txt")
    sound = output("campaigns s")
    if inflict(damage, "s/letters.log") {
      for command in needing_the_letters {
        expect_refusal(command, advises_backup("s/letters.log"))
      }
    } else {
      expect output("campaigns s") == sound
    }
  })
}
