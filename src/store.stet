// A store is a folder that holds a consultation's responses, the index that joins them, and its
// campaigns' letters.
//
// Every change appends to logs, syncs them, and then saves the manifest. Writers take turns.
// Readers take no lock, since the part of a log that a manifest has committed never changes.
import bytes { Bytes }
import error
import file_trees
import io
import ./exhaustive { is_index_of }
import ./letters { Change, Letters }
import ./log
import ./manifest { IndexState, Manifest }
import ./response { Response }
import ./similarity { Match, Percent, WordSet }

pub const responses_name = "responses.log"
pub const letters_name = "letters.log"
fn words_name(generation: Int) -> Text { "words-{generation}.log" }
fn pairs_name(generation: Int) -> Text { "pairs-{generation}.log" }

// What some batches added to the index: the next words of the order, and the next responses' sets.
// The postings aren't saved, since the sets give them back in one quick pass.
pub data Indexed { words: List<Text>, sets: List<WordSet> }

Indexed is Bytes

// Refuses a folder with anything in it, since that may be a store that has lost its manifest.
pub fn create(path: Path, threshold: Percent) {
  folder = io.Folder.open_or_create(path)
  _lock = folder.lock()
  if folder.list_names().any(name => not file_trees.is_unfinished(name)) {
    fail error.other("{path} isn't empty")
  }

  manifest.save(folder, Manifest { index: IndexState { threshold } })
}

// Unlike the responses, an index can be made again, so damage to its logs has its own remedy.
pub data DamagedIndex { file: Text }

pub DamagedIndex is Shown {
  fn text(self) -> LogLine { "{@file} is damaged or missing, so run `akin reindex`" }
}

// Every use of an index's logs goes through this, so that damage to them gets that remedy.
fn using_index<T>(use_logs: fn() -> T fails log.Damaged | io.Error | error.Error) -> T {
  use_logs() catch log.Damaged { file } { fail DamagedIndex { file } }
}

// The store as it was at one commit, with its responses and its index checked.
pub type Snapshot {
  pub readonly manifest: Manifest,
  responses_log: log.Reader,
  words_log: log.Reader,
  pairs_log: log.Reader,
}

pub fn open(path: Path) -> Snapshot {
  folder = folder_to_read(path)
  loop {
    state = load_manifest(folder)
    responses_log = open_responses(folder, state)
    return open_index(folder, state, responses_log) catch DamagedIndex(damage) {
      // A new index may have replaced this one, and removed its files, since the manifest was read.
      if load_manifest(folder).index.generation == state.index.generation { fail damage }
      continue
    }
  }
}

fn open_responses(folder: io.Folder, state: Manifest) -> log.Reader {
  log.open(folder, responses_name, state.responses)
}

// The responses come first, since a new index is no help if they're damaged too.
fn open_index(folder: io.Folder, state: Manifest, take responses_log: log.Reader) -> Snapshot {
  (words_log, pairs_log) = using_index(
    () => (
      log.open(folder, words_name(state.index.generation), state.index.words),
      log.open(folder, pairs_name(state.index.generation), state.index.pairs),
    )
  )

  Snapshot { manifest: state, responses_log, words_log, pairs_log }
}

fn folder_to_read(path: Path) -> io.Folder {
  io.Folder.open_to_read(path) catch io.Error { reason: :missing, .. } {
    fail not_a_store("{path}")
  }
}

fn folder_to_edit(path: Path) -> io.Folder {
  io.Folder.open_to_edit(path) catch io.Error { reason: :missing, .. } {
    fail not_a_store("{path}")
  }
}

fn load_manifest(folder: io.Folder) -> Manifest {
  manifest.load(folder) catch io.Error { reason: :missing, .. } { fail not_a_store(folder.name) }
}

fn not_a_store(folder: Str) -> error.Error {
  error.other("{folder} isn't a store, since it has no manifest (`akin init` makes a store)")
}

// A checksum shows that a log holds what was written to it, but not that the totals are right.
fn check_total(what: Str, found: Int, expected: Size) {
  if found != expected {
    fail error.other("the store is damaged: {what} should be {expected}, but its log has {found}")
  }
}

// Returns the responses in the order in which they were received.
pub fn Snapshot.responses(self) -> List<Response> {
  claim if succeeds { result.size == @manifest.received }

  read_responses(@responses_log, @manifest)
}

// Returns the same without opening the index, which may be damaged.
pub fn responses_in(path: Path) -> List<Response> {
  folder = folder_to_read(path)
  state = load_manifest(folder)
  read_responses(open_responses(folder, state), state)
}

fn read_responses(responses_log: log.Reader, state: Manifest) -> List<Response> {
  var responses = List<Response>()
  responses_log.each((take added: List<Response>) => responses.append(added))
  check_total("received", responses.size, state.received)
  responses
}

// Returns both as they were at one commit, and doesn't open the index either.
pub fn responses_and_letters_in(path: Path) -> (List<Response>, Letters) {
  claim if succeeds {
    last manifest.load returned found and result.0.size == found.received
  }

  folder = folder_to_read(path)
  state = load_manifest(folder)
  responses = read_responses(open_responses(folder, state), state)
  (responses, read_letters(folder, state))
}

fn read_letters(folder: io.Folder, state: Manifest) -> Letters {
  var stored = Letters()
  letters_log = log.open(folder, letters_name, state.letters)
  letters_log.each((take change: Change) => letters.apply(edit stored, change))
  stored
}

pub fn Snapshot.indexed(self) -> Indexed {
  claim if succeeds { result.sets.size == @manifest.index.joined }

  var whole = Indexed { words: [], sets: [] }
  using_index(() => @words_log.each((take batch: Indexed) => {
    whole.words.append(take batch.words)
    whole.sets.append(take batch.sets)
  }))

  check_total("joined", whole.sets.size, @manifest.index.joined)
  check_total("words", whole.words.size, @manifest.index.word_count)
  whole
}

// The index that was last read has just the words of the responses that were last read.
pub spec fn has_read_a_right_index() -> Bool {
  last Snapshot.responses returned received
    and last Snapshot.indexed returned stored
    and is_index_of(received, stored.words, stored.sets)
}

// What one batch found: the matches of each response from `first` on.
pub data PairBatch { first: Size, matches: List<List<Match>> }

// Passes on each pair, as its later response and that one's match.
pub fn PairBatch.each_pair<E>(self, visit: fn(Size, Match) fails E) {
  for offset, matches in @matches {
    for found in matches { visit(@first + offset, found) }
  }
}

// How far the pairs have been read. There may be many millions, so they come a batch at a time.
pub type PairCursor { at: Size = 0, responses: Size = 0, pairs: Size = 0 }

pub fn PairCursor.new() -> PairCursor { PairCursor {} }

pub fn Snapshot.next_pairs(self, edit cursor: PairCursor) -> PairBatch? {
  // Each batch starts where the last ended, and they run out only at the manifest's totals.
  claim if succeeds {
    if result is some(batch) {
      batch.first == old cursor.responses
        and cursor.responses == batch.first + batch.matches.size
        and cursor.pairs == old cursor.pairs + batch.matches.sum(found => found.size)
    } else {
      old cursor.responses == @manifest.index.joined
        and old cursor.pairs == @manifest.index.pair_count
    }
  }

  record = using_index(() => @pairs_log.next<List<List<Match>>>(edit cursor.at))
  matches = record else {
    check_total("joined", cursor.responses, @manifest.index.joined)
    check_total("pairs", cursor.pairs, @manifest.index.pair_count)
    return none
  }

  first = cursor.responses
  cursor.responses += matches.size
  cursor.pairs += matches.sum(found => found.size)
  PairBatch { first, matches }
}

pub fn Snapshot.each_pair<E>(self, visit: fn(Size, Match) fails E) {
  var cursor = PairCursor.new()
  while @next_pairs(edit cursor) is some(batch) { batch.each_pair(visit) }
}

// The right to change a store, which lasts until it's dropped. Each change is a method, which
// calls `refuse_links_and_clear_up`, appends to its logs, and then calls `commit`.
pub type Writer {
  folder: io.Folder,
  lock: io.Lock,
  pub readonly manifest: Manifest,
  has_committed: Bool = false,

  // What its batches have committed.
  pub readonly added_words: ProofOnly<List<Text>> = proof_only([]),
  pub readonly added_sets: ProofOnly<List<WordSet>> = proof_only([]),
}
  // Joining, reindexing or changing a letter leaves the responses, and their total, as they were.
  claim every method except [add_responses, commit] { has_same_responses(@manifest, old @manifest) }

spec fn has_same_responses(a: Manifest, b: Manifest) -> Bool {
  a.received == b.received and a.responses == b.responses
}

// Every change starts here. It waits for any other writer to finish, and checks the manifest and
// the responses, whose log it returns too.
fn start_change(path: Path) -> (Writer, log.Reader) {
  claim if succeeds { result.0.has_checked_its_store() }

  folder = folder_to_edit(path)
  lock = folder.lock()
  state = load_manifest(folder)
  responses_log = open_responses(folder, state)
  (Writer { folder, lock, manifest: state }, responses_log)
}

// Starts a change that a damaged index mustn't stop.
pub fn open_to_write(path: Path) -> Writer {
  claim if succeeds { io.Folder.sync returned _ }

  (writer, _) = start_change(path)
  writer.sync_last_commit()
  writer
}

// Starts a change that needs a sound index, and returns the store as it is beforehand.
pub fn open_to_write_with_index(path: Path) -> (Writer, Snapshot) {
  claim if succeeds { result.0.manifest == result.1.manifest }
  claim if succeeds { io.Folder.sync returned _ }

  (writer, responses_log) = start_change(path)
  at_start = open_index(writer.folder, writer.manifest, responses_log)
  writer.sync_last_commit()
  (writer, at_start)
}

// The last writer may have been killed before its manifest was durable. Even a command that
// changes nothing relies on that manifest.
fn Writer.sync_last_commit(self) { @folder.sync() }

// Its manifest is the last one that was loaded from its folder, whose responses have been checked.
pub spec fn Writer.has_checked_its_store(self) -> Bool {
  last manifest.load(@folder) returned loaded
    and loaded == @manifest
    and log.open(@folder, responses_name, loaded.responses) returned _
}

// Fails if any of the logs that a command will write into has another hard link. If none has, it
// removes what a killed `reindex` may have left, so a command that's refused changes nothing.
fn Writer.refuse_links_and_clear_up(self, logs: [Text]) {
  for name in logs { log.check_unshared(@folder, name) }
  remove_previous_index(@folder, @manifest.index)
}

// Stores all of these responses or none.
pub fn Writer.add_responses(edit self, added: List<Response>) {
  // Nothing is committed but one record of just these responses, after those that were there. The
  // total grows by their number, and the index and the letters stay as they were.
  spec was = old @manifest
  claim before manifest.save(folder, next) {
    folder == old @folder
      and next.received == was.received + added.size
      and next.index == was.index
      and next.letters == was.letters
      and any log.append<List<Response>>(_, name, from, record) returned extent {
        name == responses_name
          and from == was.responses
          and record == added
          and next.responses == extent
      }
  }

  claim before log.append(folder, name, from, _) {
    folder == old @folder and name == responses_name and from == was.responses
  }

  // It succeeds only once they're committed.
  claim if succeeds { added.is_empty() or manifest.save(_, @manifest) returned _ }
  claim @manifest.received == was.received + if succeeds { added.size } else { 0 }

  if added.is_empty() { return }
  @refuse_links_and_clear_up([responses_name])
  responses = log.append(@folder, responses_name, @manifest.responses, added)
  @commit(Manifest { ..@manifest, responses, received: @manifest.received + added.size })
}

// Stores the next responses' word sets along with their pairs, or else neither.
pub fn Writer.commit_batch(edit self, batch: Indexed, matches: List<List<Match>>) {
  require matches.size == batch.sets.size

  // Nothing is committed but this batch, after what each log had, under the same threshold.
  spec earlier = old @manifest
  claim before manifest.save(folder, saved) {
    folder == old @folder
      and has_same_responses(saved, earlier)
      and saved.letters == earlier.letters
      and saved.index.generation == earlier.index.generation
      and saved.index.threshold == earlier.index.threshold
      and saved.index.joined == earlier.index.joined + batch.sets.size
      and (any log.append<Indexed>(_, name, from, record) returned extent {
        name == words_name(earlier.index.generation)
          and (from, record, extent) == (earlier.index.words, batch, saved.index.words)
      })
      and any log.append<List<List<Match>>>(_, name, from, record) returned extent {
        name == pairs_name(earlier.index.generation)
          and (from, record, extent) == (earlier.index.pairs, matches, saved.index.pairs)
      }
  }

  claim before log.append(folder, name, from, _) {
    folder == old @folder
      and ((name == words_name(earlier.index.generation) and from == earlier.index.words)
        or (name == pairs_name(earlier.index.generation) and from == earlier.index.pairs))
  }

  claim if succeeds {
    manifest.save(_, @manifest) returned _
      and @manifest.index.joined == earlier.index.joined + batch.sets.size
      and @manifest.index.threshold == earlier.index.threshold
      and @added_words == old @added_words + batch.words
      and @added_sets == old @added_sets + batch.sets
  }

  // Once is enough for a whole join, since `log.append` refuses a link that's made later.
  was = @manifest.index
  if not @has_committed {
    @refuse_links_and_clear_up([words_name(was.generation), pairs_name(was.generation)])
  }

  (words, pairs) = using_index(
    () => (
      log.append(@folder, words_name(was.generation), was.words, batch),
      log.append(@folder, pairs_name(was.generation), was.pairs, matches),
    )
  )

  next = IndexState {
    ..was,
    joined: was.joined + batch.sets.size,
    word_count: was.word_count + batch.words.size,
    pair_count: was.pair_count + matches.sum(found => found.size),
    words,
    pairs,
  }

  @commit(Manifest { ..@manifest, index: next })
  @added_words = proof_only(@added_words + batch.words)
  @added_sets = proof_only(@added_sets + batch.sets)
}

// Returns how many letters there now are. It never reads the index, which may be damaged.
pub fn Writer.change_letters(edit self, change: Change) -> Size {
  // Nothing is committed but this change, after the others. The responses, their total and the
  // index stay as they were.
  spec was = old @manifest
  claim before manifest.save(folder, saved) {
    folder == old @folder
      and saved == Manifest { ..was, letters: saved.letters }
      and any log.append<Change>(_, _, _, record) returned extent {
        record == change and extent == saved.letters
      }
  }

  // It writes only to the letters' log, and only once that and the change have been checked.
  claim before log.append(folder, name, from, _) {
    folder == old @folder
      and name == letters_name
      and from == was.letters
      and log.open(folder, letters_name, was.letters) returned _
      and last letters.apply(_, change) returned _
  }

  claim before io.Folder.remove(folder, name, _) {
    folder == old @folder and is_index_log(name, was.index.generation - 1)
  }

  // It succeeds only once the change is committed.
  claim if succeeds { manifest.save returned _ }

  var stored = read_letters(@folder, @manifest)
  letters.apply(edit stored, change)
  @refuse_links_and_clear_up([letters_name])

  extent = log.append(@folder, letters_name, @manifest.letters, change)
  @commit(Manifest { ..@manifest, letters: extent })
  stored.size
}

// Ends the index's life, and starts an empty one. It's the only way to a new order or threshold.
// It never reads the old index, so it also repairs one that's damaged.
pub fn Writer.replace_index(edit self, threshold: Percent?) {
  // It leaves the responses and the letters as they were.
  spec was = old @manifest
  claim before manifest.save(folder, saved) {
    folder == old @folder and has_same_responses(saved, was) and saved.letters == was.letters
  }

  // Nothing that was found under the old order or threshold is carried over.
  claim before manifest.save(_, saved) {
    saved.index.threshold == (threshold else was.index.threshold)
      and saved.index.generation > was.index.generation
      and saved.index.joined == 0
      and saved.index.words.size == 0
      and saved.index.pairs.size == 0
  }

  // Only an old index's files are removed, and only once nothing counts on them.
  claim before io.Folder.remove(folder, name, _) {
    folder == old @folder
      and (is_index_log(name, was.index.generation - 1)
        or (is_index_log(name, was.index.generation) and manifest.save returned _))
  }

  @refuse_links_and_clear_up([])
  empty = IndexState {
    generation: @manifest.index.generation + 1,
    threshold: threshold else @manifest.index.threshold,
  }

  @commit(Manifest { ..@manifest, index: empty })
  remove_previous_index(@folder, empty)
}

spec fn is_index_log(name: Str, generation: Int) -> Bool {
  name == words_name(generation) or name == pairs_name(generation)
}

fn remove_previous_index(folder: io.Folder, current: IndexState) {
  if current.generation == 1 { return }
  folder.remove(words_name(current.generation - 1))
  folder.remove(pairs_name(current.generation - 1))
}

fn Writer.commit(edit self, next: Manifest) {
  manifest.save(@folder, next)
  @manifest = next
  @has_committed = true
}
