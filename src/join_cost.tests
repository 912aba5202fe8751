// How much a join asks of the disk. No answer shows that, so these tests count the disk's calls.
import io
import system { Disk, FakeDisk, Fs }
import unix { FileControl, FileInfo }
import ./joining { Count, join, receive, reindex }
import ./manifest { Manifest }
import ./store { DamagedIndex }

with Fs, Disk, FileInfo, FileControl = FakeDisk.new()

// A removal counts even if the file was missing.
data DiskWork { syncs: Int, opens: Int, removals: Int }

fn work_so_far() -> DiskWork {
  DiskWork {
    syncs: Disk.sync.calls.size + Disk.sync_yielding.calls.size,
    opens: Disk.open.calls.size
      + Disk.open_above.calls.size
      + Disk.open_to_change.calls.size
      + Disk.draft.calls.size
      + FileControl.reopen.calls.size
      + Fs.read.calls.size,
    removals: FileControl.remove_in.calls.size,
  }
}

fn work_of<E>(action: fn() fails E) -> DiskWork {
  start = work_so_far()
  action()
  end = work_so_far()
  DiskWork {
    syncs: end.syncs - start.syncs,
    opens: end.opens - start.opens,
    removals: end.removals - start.removals,
  }
}

test "a long join after a reindex clears up just once" {
  store.create("s", 80)
  receive(List.filled(100, "no road"))
  reindex()
  expect work_of(() => join(batch_size: 1)) == DiskWork { syncs: 603, opens: 606, removals: 2 }
}

test "a join that's refused for a damaged index syncs nothing" {
  store.create("s", 80)
  receive(["no road", "yes please"])
  join(batch_size: 1, max_batches: 1)
  io.save("s/pairs-1.log", "junk")
  expect work_of(() => { expect join() fails DamagedIndex { .. } }).syncs == 0
}

// What a join that commits this many batches should cost. Only the last part grows with them.
fn budget(at_start: Manifest, batches: Int) -> DiskWork {
  // It syncs the folder, and opens that, its lock, the manifest and each log that has records.
  index_logs = if at_start.index.joined > 0 { 2 } else { 0 }
  var work = DiskWork { syncs: 1, opens: 3 + index_logs, removals: 0 }
  if at_start.received > 0 { work.opens += 1 }
  if batches == 0 { return work }

  // Before it writes, it looks for links to the index's logs, and durably removes the last index's.
  work.removals = if at_start.index.generation > 1 { 2 } else { 0 }
  work.opens += index_logs + work.removals
  work.syncs += work.removals

  // Each batch opens and syncs two logs and the manifest, and the folder for each of those.
  work.opens += 6 * batches
  work.syncs += 6 * batches
  work
}

type Arrivals = Int where 0 <= it <= 12
type Few = Int where 1 <= it <= 4
data Round { arrivals: Arrivals, reindexes: Bool, batch_size: Few, max_batches: Few? }
type Rounds = List<Round> where it.size <= 8

test "whatever came before it, a join costs a fixed start and the same for each batch" (
  rounds: Rounds,
) {
  store.create("s", 80)
  for round in rounds {
    receive(List.filled(round.arrivals, "no road"))
    if round.reindexes { reindex() }

    at_start = store.open("s").manifest
    needed = at_start.waiting().ceil_div(round.batch_size)
    batches = min(needed, round.max_batches else needed)
    expect work_of(() => join(round.batch_size, round.max_batches)) == budget(at_start, batches)
  }
}
