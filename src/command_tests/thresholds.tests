// Trying another threshold in a report.
import server/scenarios { run_command, write_file }
import ../main { advises_join, expect_refusal, files_in, output, trials, with_store, with_tool }

with scenarios

test "a report can try another threshold" {
  file = """
    id,text
    R1,Please keep our town library open on Sundays for families and pensioners.
    R2,Close the library and repair the roads.
    R3,Please keep our town library open on Sundays for families.
    R4,Please keep our library open on Sundays for families.
    R5,PLEASE KEEP OUR TOWN LIBRARY OPEN ON SUNDAYS FOR FAMILIES!

    """

  with_tool(() => {
    expect output("init s") == ""
    write_file("in.csv", file)
    expect output("add s in.csv") == "5 added, 0 already stored, 5 in all\n"
    expect output("join s") == "5 joined, 0 waiting, 5 pairs\n"

    heading = "earlier,later,shared,combined,percent\n"
    expect output("pairs s --threshold 90")
      == heading + "R3,R4,9,10,90\nR3,R5,10,10,100\nR4,R5,9,10,90\n"
    expect output("groups s --threshold 91")
      == "group,size,id\n1,2,R3\n1,2,R5\n2,1,R1\n3,1,R2\n4,1,R4\n"
    expect output("words s --threshold 90 --top 2") == """
      group,id,count,words
      1,R3,0,
      1,R4,0,
      1,R5,0,
      2,R1,12,pensioners and
      3,R2,6,close repair

      """

    refused = run_command("groups s --threshold 101")
    expect refused.exit_code == 2 and refused.stdout == "" and refused.stderr.contains("100")

    expect output("pairs s --threshold 75").contains("\nR1,R3,10,12,83\nR1,R4,9,12,75\nR3,R4,")

    for command in ["pairs s --threshold 76", "pairs s"] {
      expect output(command)
        == heading
          + "R1,R3,10,12,83\nR3,R4,9,10,90\nR1,R5,10,12,83\nR3,R5,10,10,100\nR4,R5,9,10,90\n"
    }
  })
}

test "trying a threshold changes no file, and the store's own changes no report" {
  threshold = each(1, 66, 81, 82, 100)
  with_tool(() => {
    _ = output("init s --threshold {threshold}")
    for command in ["add s monday.csv", "add s tuesday.csv", "join s"] { _ = output(command) }
    before = files_in("s")
    for command in trials { _ = output(command) }
    expect files_in("s") == before

    for report in ["pairs", "groups", "words"] {
      expect output("{report} s --threshold {threshold}") == output("{report} s")
    }
  })
}

test "no threshold can be tried while responses are waiting" {
  with_store(() => {
    _ = output("join s")
    _ = output("add s tuesday.csv")
    for command in trials { expect_refusal(command, advises_join(3, 5)) }
  })
}
