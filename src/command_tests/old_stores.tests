// Opening the stores that earlier releases wrote.
import server/scenarios { write_file }
import ../main { expect_refusal, output, trials, with_tool }

with scenarios

// Don't make these stores again, since the other tests only read what the same build wrote.
fn install(files: [(Str, [u8])], folder: Str) {
  _ = output("init {folder}")
  for (name, contents) in files { write_file("{folder}/{name}", contents) }
}

const outdated = "the index doesn't match how this version splits words, so run `akin reindex`"

fn expect_outdated(folder: Str) {
  for command in ["join", "pairs", "groups", "words"] {
    expect_refusal("{command} {folder}", outdated)
  }
}

// The first release had joined three of these four responses.
const first_release = embed "../../old_stores/first_release/"

test "a store from an earlier release keeps its responses, and its join resumes" {
  with_tool(() => {
    install(first_release, "s")
    expect output("responses s") == """
      id,text
      ann,"Don’t close our Café, it is well-used"
      bob,DON'T close our café: it is well used
      cat,图书馆 2028
      dan,"Don’t close our café, it is well loved"

      """

    expect output("passages s").contains("\ncat,,,4,图书馆 2028\n")
    expect output("campaigns s") == "campaign,responses,with_own_text,letter\n,4,4,\n"
    expect output("add-letter s Road road.txt") == "1 letter\n"

    expect output("join s") == "4 joined, 0 waiting, 3 pairs\n"
    expect output("pairs s") == """
      earlier,later,shared,combined,percent
      ann,bob,8,8,100
      ann,dan,7,9,77
      bob,dan,7,9,77

      """
  })
}

// The first release joined ann's "Dit is ŉ slegte plan" here, and split it into other words.
const afrikaans_joined = embed "../../old_stores/afrikaans_joined/"

test "an index that split its texts differently is refused until it's made again" {
  with_tool(() => {
    install(afrikaans_joined, "s")
    expect_outdated("s")
    for command in trials { expect_refusal(command, outdated) }

    write_file("copy.csv", "id,text\nbob,Dit is ŉ slegte plan\n")
    _ = output("add s copy.csv")
    expect_refusal("join s", outdated)

    _ = output("reindex s")
    _ = output("join s")
    expect output("pairs s") == "earlier,later,shared,combined,percent\nann,bob,5,5,100\n"
  })
}

// The release that read Badge™ as badgetm wrote these, from "Cut CO₂ by ½", "Blue Badge™ for 1½
// hours" and "Blue Badge for 1 1/2 hours". In the second store, it had only joined the first.
const trademark_joined = embed "../../old_stores/trademark_joined/"
const trademark_waiting = embed "../../old_stores/trademark_waiting/"

test "an older store needs a new index only if it joined a word that ™ or ½ made up" {
  with_tool(() => {
    install(trademark_joined, "joined")
    install(trademark_waiting, "waiting")
    expect_outdated("joined")
    _ = output("reindex joined")

    for name in ["joined", "waiting"] {
      _ = output("join {name}")
      expect output("pairs {name}") == "earlier,later,shared,combined,percent\nbob,cat,6,6,100\n"
    }

    expect output("words waiting") == output("words joined")
  })
}
