// Joining and reindexing, and then `pairs`, `groups` and `words`.
import server/scenarios { CommandResult, read_file_bytes, run_command, write_file }
import ../main {
  advises_join, expect_refusal, monday, output, week_of_pairs, with_store, with_tool,
}
import ../model { Model }
import ../similarity { Percent }

with scenarios

test "later responses are paired with earlier ones" {
  with_store(() => {
    expect output("join s") == "3 joined, 0 waiting, 1 pair\n"
    _ = output("add s tuesday.csv")
    expect output("join s") == "5 joined, 0 waiting, 2 pairs\n"
    expect output("join s") == "5 joined, 0 waiting, 2 pairs\n"
    expect output("pairs s") == week_of_pairs
    expect output("status s")
      == "threshold: 80%\nreceived: 5\njoined: 5\nwaiting: 0\nwords: 15\npairs: 2\n"
  })
}

test "responses with only punctuation pair with nothing" {
  with_tool(() => {
    _ = output("init s")
    write_file("in.csv", "id,text\nann,¯\\_(😀)_/¯\nbob,￣￣￣\n")
    _ = output("add s in.csv")
    expect output("join s") == "2 joined, 0 waiting, 0 pairs\n"
    expect output("words s") == "group,id,count,words\n1,ann,0,\n2,bob,0,\n"
  })
}

test "a join that was stopped resumes, and until then there's no report" {
  with_store(() => {
    _ = output("add s tuesday.csv")
    expect output("join s --batch-size 2 --max-batches 2") == "4 joined, 1 waiting, 2 pairs\n"
    expect_refusal("pairs s", advises_join(4, 5))
    _ = output("join s")
    expect output("pairs s") == week_of_pairs
  })
}

test "a later response extends a group, and every response has one" {
  with_store(() => {
    _ = output("join s")
    _ = output("add s tuesday.csv")
    expect_refusal("groups s", advises_join(3, 5))
    _ = output("join s")
    expect output("groups s") == "group,size,id\n1,3,ann\n1,3,cat\n1,3,dan\n2,1,bob\n3,1,eve\n"
  })
}

test "distinctive words are listed by group" {
  with_store(() => {
    _ = output("add s tuesday.csv")
    expect_refusal("words s", advises_join(0, 5))
    _ = output("join s")
    expect output("words s --top 2") == """
      group,id,count,words
      1,ann,1,sunday
      1,cat,0,
      1,dan,1,village
      2,bob,3,a build
      3,eve,0,

      """
  })
}

test "a new index has its own threshold, and the same responses" {
  with_store(() => {
    _ = output("join s")
    expect output("reindex s --threshold 82") == "0 joined, 3 waiting, 0 pairs\n"
    expect read_file_bytes("s/words-1.log") is none and read_file_bytes("s/pairs-1.log") is none
    expect output("join s") == "3 joined, 0 waiting, 0 pairs\n"
    _ = output("reindex s")
    expect output("status s").starts_with("threshold: 82%\n")
    expect output("responses s") == monday
  })
}

test "a file with other headings is joined in batches, tried at a lower figure and exported" {
  file = """
    View,Date,Ref
    Please keep our town library open on Sundays for families.,1 May,R1
    Please keep our library open on Sundays for families.,1 May, @bob\u{20}
    text,2 May,id
    Please keep our village library open on Sundays for families.,2 May,R4
    Please keep our village hall open on Sundays for families.,3 May,R5

    """

  export = """
    id,text
    R1,Please keep our town library open on Sundays for families.
    @bob,Please keep our library open on Sundays for families.
    "id",text
    R4,Please keep our village library open on Sundays for families.
    R5,Please keep our village hall open on Sundays for families.

    """

  with_tool(() => {
    expect output("init s --threshold 90") == ""
    write_file("in.csv", file)
    expect output("add s in.csv --id-column ref --text-column view")
      == "5 added, 0 already stored, 5 in all\n"
    expect output("join s --batch-size 2 --max-batches 1") == "2 joined, 3 waiting, 1 pair\n"
    expect output("status s")
      == "threshold: 90%\nreceived: 5\njoined: 2\nwaiting: 3\nwords: 13\npairs: 1\n"
    expect output("join s") == "5 joined, 0 waiting, 2 pairs\n"
    expect output("pairs s --threshold 72") == """
      earlier,later,shared,combined,percent
      "R1","'@bob","9","10","90"
      R1,R4,9,11,81
      "'@bob","R4","9","10","90"
      "'@bob","R5","8","11","72"
      R4,R5,9,11,81

      """

    expect output("responses s --exact") == export
    expect run_command("add s -", input: "{export}R6,Close it.\n")
      == CommandResult { stdout: "1 added, 5 already stored, 6 in all\n" }
  })
}

// With so few words, most responses overlap.
type Word = bus | fare | late | route | stop | town
type Few = Int where 1 <= it <= 3

type Step = add(List<List<Word>>) | join(batch_size: Few, max_batches: Few) | reindex(Percent)

test "after any commands, the reports are a plain model's" (
  percent: Percent,
  steps: List<Step>,
  tried: Percent,
) {
  with_tool(() => {
    var expected = Model { percent }
    _ = output("init s --threshold {percent}")
    for step in steps {
      match step {
        :add(responses) => {
          var file = "id,text\n"
          for response in responses {
            words = response.map(word => "{word.name}")
            file.add("r{expected.responses.size},{words.join(" ")}\n")
            expected.responses.push(Set.of(words))
          }

          write_file("in.csv", file)
          _ = output("add s in.csv")
        }
        :join(size, count) => _ = output("join s --batch-size {size} --max-batches {count}")
        :reindex(threshold) => {
          expected.percent = threshold
          _ = output("reindex s --threshold {threshold}")
        }
      }
    }

    _ = output("join s")
    trial = Model { ..expected, percent: tried }
    expect output("pairs s --threshold {tried}") == trial.pairs_report()
    expect output("groups s --threshold {tried}") == trial.groups_report()
    expect output("words s --threshold {tried}") == trial.words_report()

    expect output("pairs s") == expected.pairs_report()
    expect output("groups s") == expected.groups_report()
    expect output("words s") == expected.words_report()
  })
}
