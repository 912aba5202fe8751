import system { FakeDisk }

with Fs, Disk, FileInfo, FileControl = FakeDisk.new()

fn folder() -> io.Folder { io.Folder.open_to_edit(".") }

fn write_notes(notes: [Text]) -> Extent {
  var extent = Extent {}
  for note in notes { extent = append(folder(), "log", extent, note) }
  extent
}

fn read_notes(extent: Extent) -> List<Text> {
  var notes = List<Text>()
  open(folder(), "log", extent).each((take note: Text) => notes.push(note))
  notes
}

test "records read back as they were written" (notes: List<Text>) {
  expect read_notes(write_notes(notes)) == notes
}

test "a record that wasn't committed is ignored, and then replaced" {
  committed = write_notes(["one"])
  _ = append<Text>(folder(), "log", committed, "a long record that's abandoned")
  expect read_notes(committed) == ["one"]

  extent = append<Text>(folder(), "log", committed, "two")
  expect read_notes(extent) == ["one", "two"]
  expect io.read("log").size == extent.size
}

test "a changed byte or a lost end is noticed" {
  extent = write_notes(["one", "two"])
  var contents = io.read("log")
  at = each(0..extent.size)
  if each(true, false) { contents[at] ^= 1 } else { contents.truncate(at) }
  io.save("log", contents)
  expect open(folder(), "log", extent) fails Damaged { .. }
}

test "a missing log is noticed" {
  extent = write_notes(["one"])
  io.remove("log")
  expect open(folder(), "log", extent) fails Damaged { .. }
}

test "however a log changes once it's open, only what was committed is read" {
  notes: List<Text> = ["one", "two"]
  extent = write_notes(notes)
  reader = open(folder(), "log", extent)

  at = each(0..extent.size)
  var file = io.open_to_write("log")
  if each(true, false) { file.write_at(at, [io.read("log")[at] ^ 1]) } else { file.resize(at) }

  var passed_on = List<Text>()
  expect reader.each((take note: Text) => passed_on.push(note)) fails Damaged { .. }
  expect passed_on == notes[..passed_on.size]
}

test "a log that gains a link between two records doesn't get the second" {
  extent = write_notes(["one"])
  file_details.make_hard_link("log", "other")
  expect append<Text>(folder(), "log", extent, "two") fails _
  expect io.read("other").size == extent.size
}
