// The store is one file, which is replaced whole: its entries, and then their checksum.
import bytes { Bytes }
import cores
import crc
import io
import system { Stat }
import ./kept { Entry }

data Saved { entries: List<Entry> }

Saved is Bytes { is_saved = true }

pub data Damaged {}

pub Damaged is Shown {
  fn text(self) -> LogLine { "it's cut short or garbled" }
}

pub data Replaced {}

pub Replaced is Shown {
  fn text(self) -> LogLine { "another store has turned up" }
}

// Other threads make its calls on files, so that one that hangs can be logged.
pub type Store {
  pub readonly folder: Path,
  // What the follower last read or wrote there, to tell its own store from one that turns up.
  own_folder: Stat? = none,
  own_files: List<Stat> = [],
}

pub fn Store.new(folder: Path) -> Store { Store { folder } }

fn file_in(folder: Path) -> Path { "{folder}/kept.bin" }
fn draft_in(folder: Path) -> Path { "{folder}/.kept.bin.new" }

spec fn is_store_path(path: Path, folder: Path) -> Bool {
  path == folder or path == file_in(folder) or path == draft_in(folder)
}

// Changes nothing, except to make the folder if it's missing. The store is then the follower's own.
pub fn Store.load(edit self) -> List<Entry> {
  claim @folder == old @folder
  claim never uses files except [io.stat, io.read, io.make_folders]
  claim before io.stat(path) { is_store_path(path, old @folder) }

  // If it reads the file, it returns just what that holds, or fails.
  claim before io.read(path) { path == file_in(old @folder) }
  claim if succeeds {
    every io.read returned contents { decode(contents) == some(result) }
  }

  folder = @folder
  (entries, found_folder, found_files) = cores.without_blocking(() => read_folder(folder))
  (@own_folder, @own_files) = (found_folder, found_files)
  entries
}

// The file is looked up before it's read, so that a change in between is noticed by the next look.
fn read_folder(folder: Path) -> (List<Entry>, Stat?, List<Stat>) {
  file = file_in(folder)
  stat = io.stat(file) else {
    if io.stat(folder)?.kind != some(:folder) { io.make_folders(folder) }
    return ([], io.stat(folder), [])
  }

  // Reading a pipe could wait forever, even once the folder has been emptied.
  if stat.kind is not :file { fail io.error(file, :not_file) }

  (decode(io.read(file)) else fail Damaged {}, io.stat(folder), [stat])
}

// Which store is in the folder. Even an empty one that turns up is another, and the follower's own
// is still that if it has been emptied, removed or damaged.
pub type Occupant = own_store | another_store

// Finds out which store is there. If it's the follower's own, this records what has become of its
// file, for the next look to compare with.
pub fn Store.look(edit self) -> Occupant {
  claim @folder == old @folder

  // It changes no file, and reads nothing but the store.
  claim never uses files except [io.stat, io.read]
  claim before io.stat(path) { is_store_path(path, old @folder) }
  claim before io.read(path) { path == file_in(old @folder) }

  (folder, file) = (@folder, file_in(@folder))
  (found, place) = cores.without_blocking(() => (io.stat(file), io.stat(folder)))
  is_own_folder = place is some(now) and @own_folder is some(own) and own.is_same_file(now)
  stat = found else {
    @own_files = []
    return if place?.kind == some(:folder) and not is_own_folder {
      :another_store
    } else {
      :own_store
    }
  }

  // Anything else in the place of its own file is another store, unless it's seen to be damaged.
  if not @own_files.has(stat) {
    if @own_files.is_empty() or not is_own_folder or stat.kind is not :file {
      return :another_store
    }

    contents = cores.without_blocking(() => io.read(file)) catch _ { return :another_store }
    if decode(contents) is not none { return :another_store }
  }

  @own_files = [stat]
  :own_store
}

pub fn Store.save(edit self, entries: [Entry]) {
  claim @folder == old @folder

  // It reads nothing but the store, and the draft takes its permissions from the store's file.
  claim never uses files except [
    Store.look,
    io.stat,
    io.make_folders,
    io.remove,
    io.stage,
    io.rename,
    io.sync_parent,
  ]
  claim before io.stat(path) { is_store_path(path, old @folder) }
  claim before io.read(path) { path == file_in(old @folder) }
  claim before io.stage(path) { path == file_in(old @folder) }

  // It only succeeds once these entries are durably in the file that `load` reads.
  claim before io.stage(_, written, at, durable) {
    at == draft_in(old @folder) and written == encode(entries) and durable
  }

  claim before io.rename(from, to) {
    from == draft_in(old @folder) and to == file_in(old @folder) and io.stage returned _
  }

  claim before io.sync_parent(path) { path == file_in(old @folder) and io.rename returned _ }
  claim if succeeds { io.sync_parent returned _ }

  // A slow disk leaves a store time to turn up, so it's looked for again after the write.
  claim before io.rename {
    is_fresh = after io.stage returned _ { Store.look called }
    is_fresh and last Store.look returned :own_store
  }

  folder = @folder
  (place, draft) = cores.without_blocking(() => write_draft(folder, entries))
  if @own_files.is_empty() { @own_folder = place }  // It may have been made again just now.
  if @look() is :another_store { fail Replaced {} }

  // A rename that fails may have taken effect. One in a folder that's just been swapped finds no
  // draft.
  @own_files.push(draft)
  cores.without_blocking(() => {
    io.rename(draft_in(folder), file_in(folder), durable: false)
    io.sync_parent(file_in(folder))
  })
}

fn write_draft(folder: Path, entries: [Entry]) -> (Stat?, Stat) {
  draft = draft_in(folder)
  io.make_folders(folder)
  place = io.stat(folder)
  io.remove(draft, durable: false)
  io.stage(file_in(folder), encode(entries), at: draft)
  (place, io.stat(draft) else fail Replaced {})
}

fn encode(entries: [Entry]) -> List<u8> {
  var contents = bytes.encode(Saved { entries })
  contents.put_be32(crc.crc32(0, contents))
  contents
}

fn decode(contents: [u8]) -> List<Entry>? {
  size = contents.size - 4
  checksum = try contents.be32(size)
  if checksum != crc.crc32(0, contents[..size]) { return none }

  (try bytes.try_decode<Saved>(contents[..size])).entries
}

claim every entries: List<Entry> { decode(encode(entries)) == some(entries) }
