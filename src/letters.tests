test "a letter loses its byte-order mark and the white space around it, and nothing else" {
  expect addition(" Vans\u{a0}", "\u{feff}\u{3000}\r\nNo  vans,\r\nplease.\u{a0}\n")
    == :put("Vans", "No  vans,\r\nplease.")
}

test "repeats count toward a letter's three words, and signs don't" {
  expect addition("a", "No, no, no") == :put("a", "No, no, no")
  expect addition("a", "图书馆") == :put("a", "图书馆")
  expect addition("a", "No - no 👎 !") fails _
}

test "a letter in UTF-16 or UTF-32 is refused, in either byte order, with or without a mark" {
  text = each("", "\u{feff}") + each("Keep it open.", "Gardez le café", "Не закрывайте нас")
  width = each(2, 4)
  is_big_endian = each(false, true)
  var contents = List<u8>()
  for c in text.chars {
    var unit = copy u32(Int(c)).le_bytes()[..width]
    if is_big_endian { unit.reverse() }
    contents.append(unit)
  }

  expect addition("a", contents) fails _
  expect addition("a", text) is :put(_, _)
}
