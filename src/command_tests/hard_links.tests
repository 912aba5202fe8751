// Stores that share their files through hard links.
import file_details
import io
import server/scenarios { run_command, write_file }
import ../main { expect_refusal, files_in, output, with_letter }

with scenarios

// Makes hard links to these files of a store, and real copies of the others.
fn copy_store(from: Path, to: Path, linked: [Text]) {
  scenarios.main_host().run_function(() => {
    io.remove_tree(to)
    io.make_folders(to)
    for name in io.list_names(from) {
      if linked.has(name) {
        file_details.make_hard_link("{from}/{name}", "{to}/{name}")
      } else {
        io.copy_file("{from}/{name}", "{to}/{name}")
      }
    }
  })
}

fn advises_real_copy(file: Str) -> Text {
  "\"{file}\" has another hard link, so make a real copy of the store"
}

test "stores that are hard links to each other can be read, but not written" {
  with_letter(() => {
    before = files_in("s")
    copy_store("s", "linked", before.keys())
    for name in ["s", "linked"] {
      expect_refusal("add {name} tuesday.csv", advises_real_copy("{name}/responses.log"))
    }

    expect files_in("s") == before and files_in("linked") == before
    for report in ["status", "responses", "pairs", "groups", "words", "campaigns", "passages"] {
      expect output("{report} linked") == output("{report} s")
    }

    copy_store("s", "linked", [])
    for name in ["s", "linked"] {
      expect output("add {name} tuesday.csv") == "2 added, 0 already stored, 5 in all\n"
    }
  })
}

// Runs a command on one store, and checks it against the same command on a real copy.
fn expect_kept_apart(command: Str, name: Path, other: Path, linked: [Text]) {
  (before, others) = (files_in(name), files_in(other))
  copy_store(name, "real", [])
  unhindered = run_command(command.replace("STORE", "real"))
  after = files_in("real")

  // The manifest is replaced whole, and `reindex` removes a store's links to its old index.
  shared_logs = linked.filter(file => file != "manifest" and others.has(file) and after.has(file))
  written = shared_logs.filter(file => after[file] != before[file])

  finished = run_command(command.replace("STORE", "{name}"))
  expect files_in(other) == others
  if written.is_empty() {
    expect finished == unhindered and files_in(name) == after
  } else {
    expect finished.exit_code == 1 and finished.stdout == "" and files_in(name) == before
    expect written.any(file => finished.stderr == "akin: {advises_real_copy("{name}/{file}")}\n")
  }
}

table Write     | arguments: Str {
  add           | "add STORE tuesday.csv"
  add_nothing   | "add STORE monday.csv"
  join          | "join STORE"
  reindex       | "reindex STORE"
  add_letter    | "add-letter STORE Road road.txt"
  remove_letter | "remove-letter STORE Library"
}

test "whichever files two stores share, just the commands that would write into one are refused" (
  which: u8,
  turns: List<(Write, Bool)>,
) {
  with_letter(() => {
    for command in ["reindex s", "join s --batch-size 2 --max-batches 1"] { _ = output(command) }
    var linked = List<Text>()
    for at, file in files_in("s").keys() {
      if (Int(which) >> at) & 1 == 0 { linked.push(file) }
    }

    copy_store("s", "t", linked)
    for (write, is_on_copy) in turns {
      if is_on_copy {
        expect_kept_apart(write.arguments, "t", "s", linked)
      } else {
        expect_kept_apart(write.arguments, "s", "t", linked)
      }
    }
  })
}

test "a command that's refused for a hard link doesn't clear up after a killed reindex" {
  write = each(Write.all)
  with_letter(() => {
    _ = output("reindex s")
    write_file("s/pairs-1.log", "left over")
    linked = files_in("s").keys()
    copy_store("s", "t", linked)
    expect_kept_apart(write.arguments, "s", "t", linked)
  })
}
