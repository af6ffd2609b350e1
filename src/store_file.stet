// The store is one file, which is replaced whole: its entries, and then their checksum.
import bytes { Bytes }
import crc
import io
import ./kept { Entry }

data Saved { entries: List<Entry> }

Saved is Bytes { is_saved = true }

pub data Damaged {}

pub Damaged is Shown {
  fn text(self) -> LogLine { "it's cut short or garbled" }
}

fn file_in(folder: Path) -> Path { "{folder}/kept.bin" }

// Changes nothing, except to make the folder if it's missing.
pub fn load(folder: Path) -> List<Entry> {
  claim never uses files except [io.stat, io.read, io.make_folders]

  // If it reads the file, it returns just what that holds, or fails.
  claim before io.read(path) { path == file_in(folder) }
  claim if succeeds {
    every io.read returned contents { decode(contents) == some(result) }
  }

  file = file_in(folder)
  stat = io.stat(file) else {
    if io.stat(folder)?.kind != some(:folder) { io.make_folders(folder) }
    return []
  }

  // Reading a pipe could wait forever, even once the folder has been emptied.
  if stat.kind is not :file { fail io.error(file, :not_file) }

  decode(io.read(file)) else fail Damaged {}
}

pub fn save(folder: Path, entries: [Entry]) {
  // It only succeeds once these entries are durably in the file that `load` reads.
  claim if succeeds { io.save returned _ }
  claim before io.save(path, written, durable) {
    path == file_in(folder) and written == encode(entries) and durable
  }

  io.make_folders(folder)
  io.save(file_in(folder), encode(entries))
}

fn encode(entries: [Entry]) -> List<u8> {
  var contents = bytes.encode(Saved { entries })
  contents.put_be32(crc.crc32(0, contents))
  contents
}

fn decode(contents: [u8]) -> List<Entry>? {
  size = contents.size - 4
  checksum = try contents.be32(size)
  if checksum != crc.crc32(0, contents[..size]) { return none }

  (try bytes.try_decode<Saved>(contents[..size])).entries
}

claim every entries: List<Entry> { decode(encode(entries)) == some(entries) }
