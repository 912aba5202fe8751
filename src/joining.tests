// No report shows the word order, so these tests read it from the store. Each run opens the store
// afresh, as a command does.
import sim
import system { FakeDisk }
import ./model { Model }

with Fs, Disk, FileInfo, FileControl = FakeDisk.new()

// Response number n has the id rn.
pub fn receive(texts: [Text]) {
  var writer = store.open_to_write("s")
  first = writer.manifest.received
  writer.add_responses(List.filled_by(texts.size, at => Response {
    id: "r{first + at}",
    text: texts[at],
  }))
}

pub fn join(batch_size: Count = 500, max_batches: Count? = none) {
  var (writer, at_start) = store.open_to_write_with_index("s")
  run(edit writer, at_start, batch_size, max_batches)
}

pub fn reindex() {
  var writer = store.open_to_write("s")
  writer.replace_index(80)
}

fn stored_order() -> List<Text> { store.open("s").indexed().words }

// Spells out each stored set, from its highest rank to its lowest.
fn stored_sets() -> List<Text> {
  stored = store.open("s").indexed()
  stored.sets.map(set => set.ranks.map(rank => stored.words[rank][..]).join(" "))
}

const letters: List<Text> = ["zoo zoo zoo the", "the park", "the park bench"]

test "after a first join, each stored set starts with its rarest words" {
  store.create("s", 80)
  receive(letters)
  join(batch_size: each(1, 2, 3))
  expect stored_order() == ["the", "park", "bench", "zoo"]
  expect stored_sets() == ["zoo the", "park the", "bench park the"]
}

test "later responses move no stored word, even one that they make the commonest" {
  store.create("s", 80)
  receive(letters)
  join(batch_size: 1, max_batches: each(1, 2, 3))
  expect stored_order() == ["the", "park", "bench", "zoo"]

  receive(["zoo ape pond", "zoo pond", "zoo"])
  join()
  expect stored_order() == ["the", "park", "bench", "zoo", "pond", "ape"]
  expect stored_sets()
    == ["zoo the", "park the", "bench park the", "ape pond zoo", "pond zoo", "zoo"]

  reindex()
  join()
  expect stored_order() == ["zoo", "the", "park", "pond", "ape", "bench"]
}

test "crashes and a failing disk leave the same order and sets" {
  store.create("s", 80)
  receive(letters)
  join(batch_size: 1, max_batches: 1)
  receive(["zoo ape pond", "zoo pond"])
  simulate(() => sim.with_crashes(() => {
    join(batch_size: 2) catch _ {}
  }))

  Disk.restart(Sim.below(9))
  expect stored_order().first_items(4) == ["the", "park", "bench", "zoo"]

  join()
  expect stored_order() == ["the", "park", "bench", "zoo", "pond", "ape"]
  expect stored_sets() == ["zoo the", "park the", "bench park the", "ape pond zoo", "pond zoo"]
}

// There are enough words that later responses still bring new ones.
type Word = Int where 0 <= it < 16
type Few = Int where 1 <= it <= 3
type Step = receive(List<List<Word>>) | join(batch_size: Few, max_batches: Few) | reindex

test "after every step, the stored order and sets are a plain model's" (steps: List<Step>) {
  store.create("s", 80)
  var expected = Model { percent: 80 }
  for step in steps {
    match step {
      :receive(responses) => {
        spelled = responses.map(response => response.map(word => "w{word}"))
        receive(spelled.map(words => words.join(" ")))
        for words in spelled { expected.responses.push(Set.of(words)) }
      }
      :join(size, count) => {
        join(size, count)
        expected.join(size * count)
      }
      :reindex => {
        reindex()
        expected.reindex(80)
      }
    }

    expect stored_order() == expected.order
    expect stored_sets() == expected.stored_sets()
  }
}
