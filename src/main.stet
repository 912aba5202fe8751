import cli
import error
import file_details
import io
import ./intake
import ./joining
import ./letters
import ./log
import ./manifest { Manifest }
import ./reports
import ./similarity { Percent }
import ./store { Snapshot, Writer }

// A store changes only by way of the functions whose claims say how, so new code can't go round
// them.
claim never uses files except [
  files.read,
  io.Folder.open_or_create,
  io.Folder.open_to_edit,
  io.Folder.lock,
  io.Folder.sync,
  log.append,
  manifest.save,
  store.remove_previous_index,
]

// A path can come to lead to another store while a command runs. So apart from reading a CSV file
// or a letter, a path is only used to open a store's folder, and the rest goes through what's open.
claim never uses files except [
  io.reader_or_stdin,
  io.Reader.read_all,
  io.Folder.open_or_create,
  io.Folder.open_to_edit,
  io.Folder.open_to_read,
  io.Folder.list_names,
  io.Folder.lock,
  io.Folder.open,
  io.Folder.open_to_write,
  io.Folder.read,
  io.Folder.remove,
  io.Folder.save,
  io.Folder.sync,
  io.File.read_exact,
  io.File.read_with,
  io.File.resize,
  io.File.size,
  io.File.sync,
  io.File.write_at,
  file_details.metadata_of,
]

claim never uses log.append except [
  Writer.add_responses,
  Writer.change_letters,
  Writer.commit_batch,
]

claim never uses manifest.save except [
  store.create,
  Writer.add_responses,
  Writer.change_letters,
  Writer.commit_batch,
  Writer.replace_index,
]

claim never uses Writer.add_responses except [add]
claim never uses Writer.commit_batch except [joining.run]
claim never uses Writer.change_letters except [add_letter, remove_letter]
claim never uses Writer.replace_index except [reindex]

// Finds the responses to a consultation that are nearly identical.
type Command =
  | init(store: cli.File, InitOptions)  // make a store in a new or empty folder
  | add(store: cli.File, file: cli.FileOrDash, AddOptions)  // store the responses in a CSV file
  | join(store: cli.File, JoinOptions)  // find the pairs, starting where the last join stopped
  | pairs(store: cli.File, ReportOptions)  // list the pairs
  | groups(store: cli.File, ReportOptions)  // list each response's group
  | words(store: cli.File, WordsOptions)  // list each response's distinctive words
  | responses(store: cli.File, ResponsesOptions)  // list the responses, in the order received
  | add_letter(store: cli.File, name: Text, file: cli.FileOrDash)  // store a campaign's letter
  | remove_letter(store: cli.File, name: Text)  // remove a campaign's letter
  | campaigns(store: cli.File, ShareOptions)  // count each campaign's responses
  | passages(store: cli.File, ShareOptions)  // list each response's campaign and its own text
  | reindex(store: cli.File, ReindexOptions)  // start a new index, and keep the responses
  | status(store: cli.File)  // print the store's totals

data InitOptions {
  threshold: Percent = 80,  // how much of two responses' words they have to share
}

data AddOptions {
  id_column: Text = "id",      // the heading above each response's reference
  text_column: Text = "text",  // the heading above what it says
}

data JoinOptions {
  batch_size: joining.Count = 500,  // how many responses to commit at a time
  max_batches: joining.Count?,      // stop after this many batches
}

data ReportOptions {
  threshold: Percent?,  // a threshold to try, in place of the store's
}

data WordsOptions {
  top: Size = 10,       // how many words to list for each response
  threshold: Percent?,  // a threshold to try, in place of the store's
}

data ResponsesOptions {
  exact: Bool,  // print each id and text as it's stored, for `add` and not for a spreadsheet
}

data ShareOptions {
  share: Percent = 50,  // how many of a letter's phrases a response needs, to carry it
}

data ReindexOptions {
  threshold: Percent?,  // a new threshold
}

Command is cli.Cli
InitOptions is cli.Cli { threshold as "--threshold PERCENT" }

ReindexOptions is cli.Cli { threshold as "--threshold PERCENT" }

ReportOptions is cli.Cli { threshold as "--threshold PERCENT" }

WordsOptions is cli.Cli { threshold as "--threshold PERCENT" }

ShareOptions is cli.Cli { share as "--share PERCENT" }

AddOptions is cli.Cli {
  id_column as "--id-column NAME", text_column as "--text-column NAME"
}

fn add(folder: Path, file: Path?, options: AddOptions) {
  // Once it succeeds, each of the file's responses either was in the store or has been added.
  claim if succeeds {
    last intake.parse returned offered
      and last Snapshot.responses returned stored
      and any Writer.add_responses(_, added) returned _ {
        every response in offered { (stored + added).has(response) }
      }
  }

  // It adds nothing else, and no id that the store has already.
  claim before Writer.add_responses(writer, added) {
    Writer.add_responses never called
      and last intake.parse returned offered
      and last Snapshot.responses(snapshot) returned stored
      and snapshot.manifest == writer.manifest
      and (every response in added { offered.has(response) })
      and if intake.has_distinct_ids(stored) { intake.has_distinct_ids(stored + added) }
  }

  contents = io.reader_or_stdin(file).read_all().into_text()
    else fail error.other("the file isn't UTF-8, so save it as CSV UTF-8")
  offered = intake.parse(contents, options.id_column, options.text_column)
  row_count = offered.size

  var (writer, at_start) = store.open_to_write_with_index(folder)
  fresh = intake.only_new(at_start.responses(), offered)
  writer.add_responses(fresh)
  Console.print(
    "{fresh.size} added, {row_count - fresh.size} already stored, {writer.manifest.received} in all"
  )
}

fn join(folder: Path, options: JoinOptions) {
  var (writer, at_start) = store.open_to_write_with_index(folder)
  joining.run(edit writer, at_start, options.batch_size, options.max_batches)
  print_progress(writer.manifest)
}

fn list_responses(folder: Path, options: ResponsesOptions) {
  responses = store.responses_in(folder)
  if options.exact {
    reports.export_responses(responses)
  } else {
    reports.print_responses(responses)
  }
}

fn add_letter(folder: Path, name: Str, file: Path?) {
  commit_and_count(folder, letters.addition(name, io.reader_or_stdin(file).read_all()))
}

fn remove_letter(folder: Path, name: Str) { commit_and_count(folder, letters.removal(name)) }

fn commit_and_count(folder: Path, change: letters.Change) {
  var writer = store.open_to_write(folder)
  Console.print(writer.change_letters(change).with_noun("letter", "letters"))
}

fn list_campaigns(folder: Path, options: ShareOptions) {
  (responses, stored) = store.responses_and_letters_in(folder)
  reports.print_campaigns(responses, stored, options.share)
}

fn list_passages(folder: Path, options: ShareOptions) {
  (responses, stored) = store.responses_and_letters_in(folder)
  reports.print_passages(responses, stored, options.share)
}

fn reindex(folder: Path, options: ReindexOptions) {
  var writer = store.open_to_write(folder)
  writer.replace_index(options.threshold)
  print_progress(writer.manifest)
}

fn print_progress(state: Manifest) {
  pairs = state.index.pair_count.with_noun("pair", "pairs")
  Console.print("{state.index.joined} joined, {state.waiting()} waiting, {pairs}")
}

fn run(command: Command) {
  // A command looks its store up just once.
  claim store.create.calls.size
      + store.open.calls.size
      + store.start_change.calls.size
      + store.responses_in.calls.size
      + store.responses_and_letters_in.calls.size
    <= 1

  // Nothing that happens to the index can lock the responses in.
  claim before log.open(_, name, _) {
    if command is :responses(_, _) | :reindex(_, _) { name == store.responses_name }
  }

  // Nor can it stop a command that uses letters.
  claim before log.open(_, name, _) {
    if command is :add_letter(_, _, _) | :remove_letter(_, _) | :campaigns(_, _) | :passages(_, _) {
      name == store.responses_name or name == store.letters_name
    }
  }

  // Even those commands change nothing unless the manifest and the responses are sound.
  claim before Writer.replace_index(writer, _) { writer.has_checked_its_store() }
  claim before Writer.change_letters(writer, _) { writer.has_checked_its_store() }

  match command {
    :init(folder, options) => store.create(folder.path(), options.threshold)
    :add(folder, file, options) => add(folder.path(), file.path(), options)
    :join(folder, options) => join(folder.path(), options)
    :pairs(folder, options) => reports.print_pairs(store.open(folder.path()), options.threshold)
    :groups(folder, options) => reports.print_groups(store.open(folder.path()), options.threshold)
    :words(folder, options) => {
      reports.print_words(store.open(folder.path()), options.top, options.threshold)
    }
    :responses(folder, options) => list_responses(folder.path(), options)
    :add_letter(folder, name, file) => add_letter(folder.path(), name, file.path())
    :remove_letter(folder, name) => remove_letter(folder.path(), name)
    :campaigns(folder, options) => list_campaigns(folder.path(), options)
    :passages(folder, options) => list_passages(folder.path(), options)
    :reindex(folder, options) => reindex(folder.path(), options)
    :status(folder) => Console.print(reports.status(store.open(folder.path()).manifest))
  }
}

fn main() -> u8 {
  command = cli.read<Command>("akin") catch e { return cli.report(e) }
  run(command) catch e { return io.report(1, "akin: {e}") }
  0
}
