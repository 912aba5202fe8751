// The one file of a store that's ever replaced. It says how much of each log counts, so saving it
// is what commits a change.
import bytes { Bytes }
import crc
import io
import ./log { Damaged, Extent }
import ./similarity { Percent }

pub const file_name = "manifest"
const checksum_size = 4

pub data Manifest {
  received: Size = 0,
  responses: Extent = Extent {},
  index: IndexState,
  letters: Extent = Extent {},
} where index.joined <= received

pub Manifest is Bytes { is_saved = true }

// The index holds the first `joined` responses, and all the pairs among them.
pub data IndexState {
  generation: Size = 1,  // Each new index has the next number, and files of its own.
  threshold: Percent,
  joined: Size = 0,
  word_count: Size = 0,
  pair_count: Size = 0,
  words: Extent = Extent {},
  pairs: Extent = Extent {},
}

pub fn Manifest.waiting(self) -> Size { @received - @index.joined }

pub fn load(folder: io.Folder) -> Manifest {
  decode(folder.read(file_name)) else fail Damaged { file: folder.name_of(file_name) }
}

pub fn save(folder: io.Folder, manifest: Manifest) { folder.save(file_name, encode(manifest)) }

fn encode(manifest: Manifest) -> List<u8> {
  body = bytes.encode(manifest)
  concat([crc.crc32c(0, body).le_bytes(), body])
}

fn decode(contents: [u8]) -> Manifest? {
  checksum = try contents.le32(0)
  body = contents[checksum_size..]
  if crc.crc32c(0, body) != checksum { return none }
  bytes.try_decode<Manifest>(body)
}

test "a manifest reads back" (manifest: Manifest) { expect decode(encode(manifest)) == manifest }

test "a manifest with a changed bit is refused" (manifest: Manifest, position: u16) {
  var contents = encode(manifest)
  contents[Int(position) % contents.size] ^= 1
  expect decode(contents) is none
}
