test "a letter loses its byte-order mark and the white space around it, and nothing else" {
  expect addition(" Vans\u{a0}", "\u{feff}\u{3000}\r\nNo  vans,\r\nplease.\u{a0}\n")
    == :put("Vans", "No  vans,\r\nplease.")
}

test "repeats count toward a letter's three words, and signs don't" {
  expect addition("a", "No, no, no") == :put("a", "No, no, no")
  expect addition("a", "图书馆") == :put("a", "图书馆")
  expect addition("a", "No - no 👎 !") fails _
}
