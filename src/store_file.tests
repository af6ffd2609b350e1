import codec
import file_details
import system { FakeDisk }
import time
import ./envelopes { Envelope }

with Fs, Disk, FileInfo, FileControl = FakeDisk.new()

fn load(folder: Path) -> List<Entry> {
  var store = Store.new(folder)
  store.load()
}

fn save(folder: Path, entries: [Entry]) {
  var store = Store.new(folder)
  _ = store.load()
  store.save(entries)
}

fn sample() -> List<Entry> {
  from = time.parse("0000-01-01T00:00:00.000001Z") else panic("it's valid")
  until = time.parse("9999-12-31T23:59:59.999999Z") else panic("it's valid")
  [
    Entry {
      notice: :envelope(Envelope { issue: 42, from, until, limit: 3500 }),
      has_receipt: true,
    },
    Entry { notice: :cancellation(Int.max_value()), has_receipt: false },
  ]
}

test "a missing store is made, and is empty" {
  expect load("site/store").is_empty() and io.list_names("site/store").is_empty()
}

test "what's saved is loaded, whatever else is in the folder" {
  save("store", sample())
  io.save("store/notes", "junk")
  expect load("store") == sample()
}

test "a store that an earlier release wrote still opens" {
  Fs.files["store/kept.bin"] = codec.from_hex(
    "81abeda202d13d8cd8c1e97f0701c1455d84b815fa9b0d9eeeeb3efe"
      + "ff16a9c1dcdc1fff5f73cc0c448403182a19ac0d018c08b554"
  ) else panic("it's hex")

  expect load("store") == [Entry { notice: :cancellation(7), has_receipt: true }, sample()[0]]
}

test "any entries read back" (entries: List<Entry>) {
  expect decode(encode(entries)) == some(entries)
}

test "a store that's cut short, garbled or zeroed anywhere is damaged, and is left as it is" {
  whole = encode(sample())
  at = each(0..whole.size)
  var damaged = copy whole
  match each("cut", "garbled", "zeroed", "longer") {
    "cut" => damaged.truncate(at)
    "garbled" => damaged[at] ^= each(1, 0xff)
    "zeroed" => damaged = List.filled(at, u8(0))
    else => damaged.insert(at, 0)
  }

  Fs.files["store/kept.bin"] = damaged
  expect load("store") fails Damaged {}
  expect Fs.changes_tried == 0
}

test "a store that can't be read doesn't pass for an empty one" {
  match each("file", "folder", "denied") {
    "file" => io.save("store", "a file")
    "folder" => io.make_folders("store/kept.bin")
    else => {
      save("store", sample())
      file_details.chmod(each("store", "store/kept.bin"), 0)
    }
  }

  expect load("store") fails io.Error { .. }
}

test "a store that refuses every write can still be read" {
  io.make_folders("store")
  Fs.failing_changes = List.filled(9, 0)
  expect load("store").is_empty()
}

test "a save never replaces a store that it hasn't read, and works once it has" {
  save("real", sample())
  var store = Store.new("store")
  _ = store.load()
  if each(true, false) { store.save([]) }
  expect store.look() is :own_store

  is_damaged = each(true, false)
  if is_damaged { Fs.files["real/kept.bin"] = "junk".bytes }
  real = io.read("real/kept.bin")
  io.rename("store", "hidden")
  io.rename("real", "store")
  expect store.save([]) fails Replaced {}
  expect store.look() is :another_store and io.read("store/kept.bin") == real

  if is_damaged { return }
  expect store.load() == sample()
  store.save([])
  expect load("store").is_empty() and io.list_names("store") == ["kept.bin"]
}

test "a power cut leaves the old store or the new one, and the new one once it's saved" {
  earlier = sample().first_items(each(0, 1))
  if not earlier.is_empty() { save("store", earlier) }
  Disk.power_loss_after = each(0..14)
  is_saved = {
    save("store", sample())
    true
  } catch _ {
    false
  }

  Disk.restart(each(0..10))

  loaded = load("store")
  expect loaded == sample() or (loaded == earlier and not is_saved)
}
