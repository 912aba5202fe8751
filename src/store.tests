import file_details
import system { FakeDisk }
import ./joining { join, receive, reindex }
import ./reports

with Fs, Disk, FileInfo, FileControl = FakeDisk.new()

// Makes a store with three responses, four words and one pair.
fn joined_store() -> Manifest {
  create("s", 80)
  receive(["no road", "yes please", "No road!"])
  join(batch_size: 2)
  open("s").manifest
}

fn refusal<E: Shown>(read: fn(Snapshot) fails E) -> Text {
  snapshot = open("s")
  read(snapshot) catch e { return "{e}".trim_prefix("the store is damaged: ") }
  "accepted"
}

test "a log that's at odds with the number of responses is refused" {
  var state = joined_store()
  total: Size = each(2, 4)
  state = Manifest { ..state, received: total, index: IndexState { ..state.index, joined: total } }
  manifest.save(io.Folder.open_to_edit("s"), state)

  problem = "should be {total}, but its log has 3"
  expect refusal(snapshot => _ = snapshot.responses()) == "received {problem}"
  expect refusal(snapshot => _ = snapshot.indexed()) == "joined {problem}"
  expect refusal(snapshot => snapshot.each_pair((_, _) => {})) == "joined {problem}"
}

test "a log that's at odds with the number of words or pairs is refused" {
  var state = joined_store()
  state.index.word_count += 1
  state.index.pair_count -= 1
  manifest.save(io.Folder.open_to_edit("s"), state)

  expect refusal(snapshot => _ = snapshot.indexed()) == "words should be 5, but its log has 4"
  expect refusal(snapshot => snapshot.each_pair((_, _) => {}))
    == "pairs should be 0, but its log has 1"
}

test "a report refuses the wrong number of pairs, whatever threshold it tries" {
  var state = joined_store()
  state.index.pair_count += 1
  manifest.save(io.Folder.open_to_edit("s"), state)

  tried: Percent = each(1, 80, 100)
  problem = "pairs should be 2, but its log has 1"
  expect refusal(snapshot => reports.print_pairs(snapshot, tried)) == problem
  expect refusal(snapshot => reports.print_groups(snapshot, tried)) == problem
  expect refusal(snapshot => reports.print_words(snapshot, 10, tried)) == problem
}

test "a join leaves alone a store that takes its store's name" {
  create("first", 80)
  file_details.make_symlink("first", "s")
  receive(["no road", "No road!"])
  var (writer, at_start) = open_to_write_with_index("s")

  io.remove("s")
  create("second", 80)
  file_details.make_symlink("second", "s")
  receive(["yes please"])

  joining.run(edit writer, at_start, 1, none)
  expect open("second").responses() == [Response { id: "r0", text: "yes please" }]
  expect open("first").manifest.index.pair_count == 1
}

test "a join stops if a backup is copied over its store" {
  create("s", 80)
  receive(["no road", "yes please", "No road!"])
  join(batch_size: 1, max_batches: 1)
  backup = io.list_names("s").map(name => (copy name, io.read("s/{name}")))
  join(batch_size: 1, max_batches: 1)

  var (writer, at_start) = open_to_write_with_index("s")
  for (name, contents) in backup { io.save("s/{name}", contents) }
  expect joining.run(edit writer, at_start, 1, none) fails DamagedIndex { .. }
  expect open("s").manifest.index.joined == 1
}

test "a hard link that's made during a join stops its next batch, and the earlier ones stay" {
  name = each("words-1.log", "pairs-1.log")
  create("s", 80)
  receive(["no road", "No road!", ""])
  var (writer, at_start) = open_to_write_with_index("s")
  joining.run(edit writer, at_start, 1, 2)
  (committed, contents) = (copy writer.manifest, io.read("s/{name}"))

  file_details.make_hard_link("s/{name}", "other")
  last_batch = Indexed { words: [], sets: [WordSet.of([])] }
  expect refusal(_ => writer.commit_batch(last_batch, [[]]))
    == "\"s/{name}\" has another hard link, so make a real copy of the store"
  expect io.read("other") == contents
  expect open("s").manifest == committed
}

test "a join clears up after a reindex that was killed once it had committed" {
  _ = joined_store()
  old_logs = ["words-1.log", "pairs-1.log"].map(name => (name, io.read("s/{name}")))
  reindex()
  for (name, contents) in old_logs { io.save("s/{name}", contents) }

  join(batch_size: 1, max_batches: each(1, 3))
  expect io.list_names("s") == ["manifest", "pairs-2.log", "responses.log", "words-2.log"]
}

test "a pair that's altered after the store was opened isn't passed on" {
  _ = joined_store()
  snapshot = open("s")

  // The log ends with the number of words that the last pair shares.
  var file = io.open_to_write("s/pairs-1.log")
  file.write_at(file.size() - 1, [1])

  var passed_on = List<Match>()
  expect snapshot.each_pair((_, found) => passed_on.push(found)) fails DamagedIndex { .. }
  expect passed_on.is_empty()
}
