// Adding responses.
import server/scenarios { CommandResult, run_command, write_file }
import ../main { expect_refusal, monday, output, tuesday, with_store, with_tool }

with scenarios

test "responses are kept as they came, and adding them again changes nothing" {
  with_store(() => {
    expect output("add s tuesday.csv") == "2 added, 0 already stored, 5 in all\n"
    expect output("add s monday.csv") == "0 added, 3 already stored, 5 in all\n"
    expect output("responses s") == monday + tuesday.trim_prefix("id,text\n")
  })
}

test "responses can come from standard input, under other headings" {
  with_store(() => {
    added = run_command("add s - --id-column ref --text-column view", input: "View,Ref\n=1+1,x\n")
    expect added == CommandResult { stdout: "1 added, 0 already stored, 4 in all\n" }
    expect output("responses s").ends_with("\n\"x\",\"'=1+1\"\n")
  })
}

test "a file with one bad row adds nothing" {
  with_store(() => {
    write_file("changed.csv", "id,text\nzoe,Hello\nbob,Build two\n")
    expect_refusal("add s changed.csv", "the id bob is already stored, with a different text")
    write_file("latin.csv", concat(["id,text\nzoe,Hello\nyan,caf", [0xe9]]))
    expect_refusal("add s latin.csv", "the file isn't UTF-8, so save it as CSV UTF-8")
    expect output("responses s") == monday
  })
}

test "a file that repeats its heading row adds nothing" {
  with_store(() => {
    joined = "id,text\nA1,Keep it open\n\u{feff}ID,Text\nA2,Close it\n"
    expect_refusal("add s -", "line 3 repeats the heading row", input: joined)
    expect output("responses s") == monday
  })
}

// With so few ids and texts, files often repeat a response, or change one.
type Id = ann | bob | cat | dan | eve | fay
type Answer = Int where 1 <= it <= 3
type Row { id: Id, text: Answer }
type Rows = List<Row> where it.size <= 3

test "after any files, the store has each accepted response once" (files: List<Rows>) {
  with_tool(() => {
    _ = output("init s")
    var kept = List<Row>()
    for rows in files {
      var combined = copy kept
      for row in rows { combined.push_unique(row) }
      is_valid = has_no_id_twice(rows) and has_no_id_twice(combined)
      finished = run_command("add s -", input: as_csv(rows))
      expect finished.exit_code == if is_valid { 0 } else { 1 }
      if is_valid {
        added = combined.size - kept.size
        expect finished.stdout
          == "{added} added, {rows.size - added} already stored, {combined.size} in all\n"
        kept = combined
      }

      expect output("responses s") == as_csv(kept)
    }
  })
}

fn has_no_id_twice(rows: [Row]) -> Bool { Set.of(rows.map(row => row.id)).size == rows.size }

fn as_csv(rows: [Row]) -> Text {
  "id,text\n" + rows.map(row => "{row.id.name},{row.text}\n").join("")
}
