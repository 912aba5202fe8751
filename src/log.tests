import system { FakeDisk }

with Fs, Disk, FileInfo, FileControl = FakeDisk.new()

fn write_notes(notes: [Text]) -> Extent {
  var extent = Extent {}
  for note in notes { extent = append("log", extent, note) }
  extent
}

fn read_notes(extent: Extent) -> List<Text> {
  var notes = List<Text>()
  open("log", extent).each((take note: Text) => notes.push(note))
  notes
}

test "records read back as they were written" (notes: List<Text>) {
  expect read_notes(write_notes(notes)) == notes
}

test "a record that wasn't committed is ignored, and then replaced" {
  committed = write_notes(["one"])
  _ = append<Text>("log", committed, "a long record that's abandoned")
  expect read_notes(committed) == ["one"]

  extent = append<Text>("log", committed, "two")
  expect read_notes(extent) == ["one", "two"]
  expect io.read("log").size == extent.size
}

test "a changed byte or a lost end is noticed" {
  extent = write_notes(["one", "two"])
  var contents = io.read("log")
  at = each(0..extent.size)
  if each(true, false) { contents[at] ^= 1 } else { contents.truncate(at) }
  io.save("log", contents)
  expect open("log", extent) fails Damaged { .. }
}

test "so is a missing file" {
  extent = write_notes(["one"])
  io.remove("log")
  expect open("log", extent) fails Damaged { .. }
}
