import ./words

fn marked(text: Str) -> Text { of(text).join("|") }

test "a stop ends a sentence only if white space follows" {
  expect marked(" No. Why?\n\nStop!\u{a0}Now") == " No. |Why?\n\n|Stop!\u{a0}|Now"
  expect marked("It's 3.5 miles.Really?! Yes...  no.") == "It's 3.5 miles.Really?! |Yes...  |no."
  expect marked("No.\u{200b}Yes") == "No.\u{200b}Yes"
}

test "closing quotes and brackets stay with their sentence" {
  expect marked("(He said \"no.\") ‘So?’” 'Yes.' End") == "(He said \"no.\") |‘So?’” |'Yes.' |End"
  expect marked("[No.] \"Yes\" (or no) it.)s. ) So") == "[No.] \"Yes\" (or no) it.)s. |) So"
}

test "a full-width stop needs no white space" {
  expect marked("好。不！ 吗？？“对。”") == "好。|不！ |吗？|？|“对。|”"
}

test "a line break ends nothing" {
  expect marked("Dear Sir,\r\n\r\nNo\n- vans") == "Dear Sir,\r\n\r\nNo\n- vans"
}

test "only an empty text has no sentences" {
  expect of("").is_empty()
  expect of(" \n") == [" \n"]
}

table Piece  | spelling: Str {
  letter     | "x"
  accent     | "\u{302}"
  apostrophe | "’"
  space      | " "
  wide_space | "\u{3000}"
  stop       | "."
  wide_stop  | "？"
}

test "the sentences are the whole text, and have just its words" (pieces: List<Piece>) {
  text = pieces.map(piece => piece.spelling).join("")
  expect of(text).join("") == text
  expect of(text).flat_map(sentence => words.in_order(sentence)) == words.in_order(text)
}
