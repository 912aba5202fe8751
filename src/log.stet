// A file of records that only grows. Each record is its size, in eight bytes, and then its value.
//
// The file doesn't say where it ends. An Extent does, which the store saves elsewhere once the
// records are on disk. So whatever a crash leaves past that point is never read.
import bytes { Anywhere, Bytes }
import crc
import error
import file_details
import io

const header_size = 8

// The committed part of a log.
pub data Extent { size: Size = 0, checksum: u32 = 0 }

// The file doesn't hold what was committed to it.
pub data Damaged { file: Text }

pub Damaged is Shown {
  fn text(self) -> LogLine {
    "{@file} is damaged or missing, so restore the store from a backup"
  }
}

// A log whose committed part has been checked. An empty log needn't have a file.
pub type Reader {
  file: io.File?,
  ends: List<Extent>,  // the log up to the end of each record
}

// Checks the whole log first, so that nothing is ever reported from one that's damaged.
pub fn open(folder: io.Folder, name: Str, extent: Extent) -> Reader {
  if extent.size == 0 { return Reader { file: none, ends: [] } }

  damaged = Damaged { file: folder.name_of(name) }
  file = folder.open(name) catch io.Error { reason: :missing, .. } { fail damaged }
  var found = Extent {}, ends = List<Extent>()
  while found.size < extent.size {
    at = found.size
    size = record_size(file, at, extent.size) else fail damaged
    file.read_with(at, size, piece => found = found.plus(piece))
    ends.push(found)
  }

  if found != extent { fail damaged }
  Reader { file, ends }
}

// The size includes the header.
fn record_size(file: io.File, at: Size, end: Size) -> Size? {
  header = try file.read_exact(at, header_size)
  size = try Size.of(try header.le64(0))
  if size > end - at - header_size { return none }
  header_size + size
}

fn Extent.plus(self, added: [u8]) -> Extent {
  Extent { size: @size + added.size, checksum: crc.crc32c(@checksum, added) }
}

// Passes on the records in order, holding only one in memory at a time.
pub fn Reader.each<T: Bytes<Anywhere> + Owned, E>(self, visit: fn(take T) fails E) {
  var at: Size = 0
  while @next<T>(edit at) is some(record) { visit(record) }
}

// Returns record number `at` and moves past it, or returns none at the end.
pub fn Reader.next<T: Bytes<Anywhere> + Owned>(self, edit at: Size) -> T? {
  if @file is not some(file) { return none }
  end = try @ends.get(at)
  start = if at == 0 { Extent {} } else { @ends[at - 1] }

  // The file may have been altered since it was opened, so the record is checked again.
  damaged = Damaged { file: "{file.name}" }
  record = file.read_exact(start.size, end.size - start.size) else fail damaged
  if start.plus(record) != end { fail damaged }
  value = bytes.try_decode<T>(record[header_size..]) else fail damaged
  at += 1
  value
}

// Writes a record after the committed part, and returns the extent that would commit it.
pub fn append<T: Bytes<Anywhere>>(
  folder: io.Folder,
  name: Str,
  extent: Extent,
  value: T,
) -> Extent {
  // The record is on disk before anything can commit it.
  claim if succeeds { io.File.sync returned _ }
  claim before io.File.write_at(_, _, _) { io.File.sync never called }

  // No part of the log is made up: it only writes to a file that has all of the committed part.
  claim before io.File.resize(_, size) { last io.File.size returned found and size <= found }
  claim before io.File.write_at(_, _, _) {
    last io.File.size returned found and extent.size <= found
  }

  // What was committed is never cut off or written over.
  claim before io.File.resize(_, size) { size >= extent.size }
  claim before io.File.write_at(_, at, _) { at >= extent.size }

  // Nor is any file that another store may share, whose committed part could be longer.
  claim before io.File.resize(file, _) { has_one_link(file) }
  claim before io.File.write_at(file, _, _) { has_one_link(file) }
  claim never uses files except [
    io.Folder.open_to_write,
    file_details.metadata_of,
    io.File.size,
    io.File.resize,
    io.File.write_at,
    io.File.sync,
  ]

  claim if succeeds { result.size > extent.size }

  record = bytes.encode(value)
  header = u64(record.size).le_bytes()
  var file = folder.open_to_write(name)
  check_links(file)
  if file.size() < extent.size { fail Damaged { file: folder.name_of(name) } }
  file.resize(extent.size)  // A run that was killed may have left part of a record.
  file.write_at(extent.size, header)
  file.write_at(extent.size + header_size, record)
  file.sync()
  extent.plus(header).plus(record)
}

// Fails if `append` would refuse this log for having another hard link.
pub fn check_unshared(folder: io.Folder, name: Str) {
  file = folder.open(name) catch io.Error { reason: :missing, .. } { return }
  check_links(file)
}

fn check_links(file: io.File) {
  if file_details.metadata_of(file).links > 1 {
    fail error.other("{file.name} has another hard link, so make a real copy of the store")
  }
}

spec fn has_one_link(file: io.File) -> Bool {
  last file_details.metadata_of<io.File>(file) returned found and found.links <= 1
}
