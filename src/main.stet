import cli
import io
import ./reports
import ./similarity { Percent }
import ./store

// Finds the responses to a consultation that are nearly identical.
type Command =
  | init(store: cli.File, InitOptions)  // make a store in a new or empty folder
  | status(store: cli.File)             // print the store's totals

data InitOptions {
  threshold: Percent = 80,  // how much of two responses' words they have to share
}

Command is cli.Cli
InitOptions is cli.Cli { threshold as "--threshold PERCENT" }

fn run(command: Command) {
  match command {
    :init(folder, options) => store.create(folder.path(), options.threshold)
    :status(folder) => Console.print(reports.status(store.open(folder.path()).manifest))
  }
}

fn main() -> u8 {
  command = cli.read<Command>("akin") catch e { return cli.report(e) }
  run(command) catch e { return io.report(1, "akin: {e}") }
  0
}
