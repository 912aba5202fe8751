// How much a join asks of the disk. No answer shows that, so these tests count the disk's calls.
import io
import system { Disk, FakeDisk, Fs }
import unix { FileControl, FileInfo }
import ./joining { join, receive, reindex }
import ./store { DamagedIndex }

with Fs, Disk, FileInfo, FileControl = FakeDisk.new()

// A removal counts even if the file was missing.
data DiskWork { syncs: Int, opens: Int, removals: Int }

fn work_so_far() -> DiskWork {
  DiskWork {
    syncs: Disk.sync.calls.size + Disk.sync_yielding.calls.size,
    opens: Disk.open.calls.size
      + Disk.open_above.calls.size
      + Disk.open_to_change.calls.size
      + Disk.draft.calls.size
      + FileControl.reopen.calls.size
      + Fs.read.calls.size,
    removals: FileControl.remove_in.calls.size,
  }
}

fn work_of<E>(action: fn() fails E) -> DiskWork {
  start = work_so_far()
  action()
  end = work_so_far()
  DiskWork {
    syncs: end.syncs - start.syncs,
    opens: end.opens - start.opens,
    removals: end.removals - start.removals,
  }
}

test "a long join after a reindex clears up just once" {
  store.create("s", 80)
  receive(List.filled(100, "no road"))
  reindex()
  expect work_of(() => join(batch_size: 1)) == DiskWork { syncs: 603, opens: 606, removals: 2 }
}

test "a join that's refused for a damaged index syncs nothing" {
  store.create("s", 80)
  receive(["no road", "yes please"])
  join(batch_size: 1, max_batches: 1)
  io.save("s/pairs-1.log", "junk")
  expect work_of(() => { expect join() fails DamagedIndex { .. } }).syncs == 0
}
