// Storing and removing letters.
import server/scenarios { run_command, write_file }
import ../main {
  expect_refusal, files_in, output, road, store_unchecked, with_letter, with_store, without_letters,
}

with scenarios

test "letters are stored, replaced and removed by their exact names" {
  with_letter(() => {
    expect output("add-letter s library road.txt") == "2 letters\n"
    expect output("add-letter s ' Library ' road.txt") == "2 letters\n"
    expect output("campaigns s").contains("\nLibrary,1,0,{road}\nlibrary,0,0,{road}\n")
    expect run_command("add-letter s Road -", input: road).stdout == "3 letters\n"
    expect output("remove-letter s 'Road '") == "2 letters\n"
    expect output("remove-letter s Library") == "1 letter\n"
    expect output("remove-letter s library") == "0 letters\n"
  })
}

test "a letter that's refused changes nothing" {
  with_letter(() => {
    before = files_in("s")
    expect_refusal("add-letter s '' road.txt", "the name is blank")
    expect_refusal("add-letter s ' ' road.txt", "the name is blank")
    write_file("latin.txt", concat(["Keep our caf", [0xe9]]))
    write_file("wide.txt", "Keep it open.\n".bytes.flat_map(byte => [byte, 0]))
    for file in ["latin.txt", "wide.txt"] {
      expect_refusal(
        "add-letter s Library {file}",
        "the letter isn't UTF-8, so save it as UTF-8 text",
      )
    }

    write_file("short.txt", "No vans!")
    expect_refusal("add-letter s Library short.txt", "a letter needs at least 3 words")
    expect_refusal("remove-letter s ' '", "the name is blank")
    expect_refusal("remove-letter s LIBRARY", "no letter is named LIBRARY")
    expect files_in("s") == before
  })
}

test "a letter that was stored with NULs can be replaced or removed" {
  (change, left) = each(
    ("add-letter s Wide road.txt", "Wide,1,0,{road}\n,2,2,\n"),
    ("remove-letter s Wide", Text(",3,3,\n")),
  )
  with_store(() => {
    store_unchecked("Wide", "N\u{0}o\u{0}t\u{0}")
    _ = output(change)
    expect output("campaigns s") == "campaign,responses,with_own_text,letter\n{left}"
  })
}

test "letters change no other report, and outlast the other commands" {
  with_letter(() => {
    before = without_letters.map(command => output(command))
    for change in ["add-letter s Road road.txt", "remove-letter s Library"] {
      _ = output(change)
      expect without_letters.map(command => output(command)) == before
    }

    for command in ["add s tuesday.csv", "reindex s", "join s"] { _ = output(command) }
    expect output("add-letter s Library library.txt") == "2 letters\n"
  })
}
