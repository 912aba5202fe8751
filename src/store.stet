// A store is a folder that holds a consultation's responses, and the index that joins them.
import error
import file_trees
import io
import ./manifest { IndexState, Manifest }
import ./similarity { Percent }

// Refuses a folder with anything in it, since that may be a store that has lost its manifest.
pub fn create(folder: Path, threshold: Percent) {
  io.make_folders(folder)
  _lock = io.lock("{folder}/")
  if io.list_names(folder).any(name => not file_trees.is_unfinished(name)) {
    fail error.other("{folder} isn't empty")
  }

  manifest.save(folder, Manifest { index: IndexState { threshold } })
}

// The store as it was at one commit.
pub type Snapshot { pub readonly manifest: Manifest }

pub fn open(folder: Path) -> Snapshot { Snapshot { manifest: load_manifest(folder) } }

fn load_manifest(folder: Path) -> Manifest {
  manifest.load(folder) catch io.Error { reason: :missing, .. } { fail not_a_store(folder) }
}

fn not_a_store(folder: Path) -> error.Error {
  error.other("{folder} isn't a store, since it has no manifest (`akin init` makes a store)")
}
