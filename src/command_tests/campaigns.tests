// The reports `campaigns` and `passages`.
import csv
import server/scenarios { CommandResult, run_command, write_file }
import ../campaign_model { CampaignModel }
import ../main { output, quoted, with_letter, with_tool }
import ../similarity { Percent }

with scenarios

test "a letter and a postcard share out the responses" {
  postcard = "Please keep our library open."
  letter = "{postcard} We do not want a van. Children study there every day."
  file = """
    id,text
    R1,"PLEASE keep our
    library open! We do not want a van.

    Children study there every day"
    R2,"I am 82. My flat is cold, so cold. {letter}
    Jo Bloggs"
    R3,Please keep our library open. We do want a van. Children study there every day.
    R4,Please keep our library open.
    R5,"- Open our library, please. Keep it."
    R6,Please keep our library open. We do not want cuts.
    R7,

    """

  with_tool(() => {
    _ = output("init s")
    expect run_command("add-letter s Postcard -", input: "{postcard}\n")
      == CommandResult { stdout: "1 letter\n" }
    write_file("in.csv", file)
    expect output("add s in.csv") == "7 added, 0 already stored, 7 in all\n"
    write_file("letter.txt", "\u{feff}{letter}\n")
    expect output("add-letter s Library letter.txt") == "2 letters\n"

    expect output("passages s") == """
      id,campaign,percent,own_words,own_text
      R1,Library,100,0,
      R2,Library,100,11,"I am 82. My flat is cold, so cold. [...] Jo Bloggs"
      R3,Library,78,5,We do want a van.
      R4,Postcard,100,0,
      R5,,,6,"'- Open our library, please. Keep it."
      R6,Library,50,5,We do not want cuts.
      R7,,,0,

      """

    heading = "campaign,responses,with_own_text,letter"
    expect output("campaigns s --share 80")
      == "{heading}\nPostcard,3,2,{postcard}\nLibrary,2,1,{letter}\n,2,1,\n"
    expect output("remove-letter s Postcard") == "1 letter\n"
    expect output("campaigns s") == "{heading}\nLibrary,4,3,{letter}\n,3,2,\n"
  })
}

test "an opposite answer that's given in signs is the writer's own" {
  (ticked, budget) = ("I support the plan: ☑ Yes ☐ No.", "Change the budget by +5%.")
  (fares, hours) = ("Change fares by -£2.", "Open 9-5 . . . every day.")
  letter = "{ticked} {budget} {fares} {hours}"
  file = """
    id,text
    R1,I support the plan: ☐ Yes ☑ No. Change the budget by -5%. {fares} {hours}
    R2,I support the plan: ☑\u{fe0f}Yes ☐ No. {budget} Change fares by −£2. Open 9 - 5 . . . every day 🙂!
    R3,{ticked} {budget} Change fares by £2. {hours} 👎
    R4,{ticked} Change the budget by 5%. {fares} {hours}
    id,No thanks

    """

  with_tool(() => {
    expect output("init s --threshold 100") == ""
    expect run_command("add-letter s Card -", input: "{letter}\n")
      == CommandResult { stdout: "1 letter\n" }
    write_file("in.csv", file)
    expect output("add s in.csv") == "5 added, 0 already stored, 5 in all\n"
    expect output("passages s") == """
      id,campaign,percent,own_words,own_text
      R1,Card,100,11,"I support the plan: ☐ Yes ☑ No. Change the budget by -5%."
      R2,Card,100,0,
      R3,Card,100,4,Change fares by £2. [...] 👎
      R4,Card,100,5,Change the budget by 5%.
      id,,,2,No thanks

      """

    expect output("campaigns s")
      == "campaign,responses,with_own_text,letter\nCard,4,3,\"{letter}\"\n,1,1,\n"
    expect output("join s") == "5 joined, 0 waiting, 6 pairs\n"
  })
}

test "passages cover the responses that are waiting, and get a spreadsheet's marks" {
  with_letter(() => {
    _ = output("add s tuesday.csv")
    write_file("in.csv", "id,text\n@fay,=1. Build a bypass\n")
    _ = output("add s in.csv")
    _ = output("add-letter s =Road road.txt")
    expect output("passages s --share 51") == """
      id,campaign,percent,own_words,own_text
      ann,Library,100,0,
      bob,"'=Road","100","0",""
      cat,Library,87,10,"Please keep our town library open, on every single Saturday!"
      dan,,,10,Please keep our village library open on every single Saturday
      eve,,,0,
      "'@fay","'=Road","100","1","'=1."

      """
  })
}

test "every letter has a row, and so do the responses with none, even if there are none" {
  with_tool(() => {
    _ = output("init s")
    expect output("passages s") == "id,campaign,percent,own_words,own_text\n"
    for name in ["a", "=b", "Z"] { _ = output("add-letter s {name} road.txt") }
    expect output("campaigns s") == """
      campaign,responses,with_own_text,letter
      "'=b","0","0","Build a bypass!"
      Z,0,0,Build a bypass!
      a,0,0,Build a bypass!
      ,0,0,

      """
  })
}

test "a share is a whole percentage" {
  report = each("campaigns", "passages")
  share = each("0", "101", "0.5")
  with_letter(() => {
    expect run_command("{report} s --share {share}").exit_code == 2
  })
}

// With so few words, most texts share phrases and sentences. No two words can run together.
table Fragment | spelling: Str {
  sentence     | "a b c. "
  retyped      | "A,\nb c?) "
  longer       | "a b c d。"
  first_word   | "a "
  other_words  | "d b "
  stop         | "."
  bracket      | ")"
  line_break   | "\n"
  tick         | "☑"
  figure       | "5 "
  negative     | "(-5) "
}

fn written(fragments: [Fragment]) -> Text { fragments.map(each => each.spelling).join("") }

type Name = Int where 1 <= it <= 3

type Errand =
  | add(List<List<Fragment>>)
  | add_letter(name: Name, List<Fragment>)
  | remove_letter(name: Name)
  | join
  | reindex

test "after any commands, campaigns and passages are a plain model's" (
  errands: List<Errand>,
  share: Percent,
) {
  with_tool(() => {
    var expected = CampaignModel {}
    _ = output("init s")
    for errand in errands {
      match errand {
        :add(responses) => {
          var file = "id,text\n"
          for response in responses {
            file.add("r{expected.responses.size},{quoted(written(response))}\n")
            expected.responses.push(written(response))
          }

          expect run_command("add s -", input: file).exit_code == 0
        }
        :add_letter(name, letter) => {
          is_accepted = expected.add_letter("{name}", written(letter))
          finished = run_command("add-letter s {name} -", input: written(letter))
          expect finished.exit_code == if is_accepted { 0 } else { 1 }
        }
        :remove_letter(name) => {
          was_stored = expected.letters.swap_remove("{name}") is not none
          expect run_command("remove-letter s {name}").exit_code == if was_stored { 0 } else { 1 }
        }
        :join => _ = output("join s")
        :reindex => _ = output("reindex s")
      }
    }

    expect csv.rows(output("passages s --share {share}"), ',') == expected.passages(share)
    expect csv.rows(output("campaigns s --share {share}"), ',') == expected.campaigns(share)
  })
}
