import file_details
import io
import system { FakeDisk }
import ./choices

with Fs, Disk, FileInfo, FileControl = FakeDisk.new()

fn envelope_file(issue: Issue) -> Text {
  "issue {issue}\nfrom 2027-01-07T10:00:00Z\nuntil 2027-01-07T10:30:00Z\nlimit 3500\nend\n"
}

fn put(path: Str, text: Str) { Fs.files[path] = text.bytes }

fn Contents.issues(self) -> List<Issue> {
  choices.uncanceled(@offers.map(offer => offer.notice)).map(envelope => envelope.issue).sorted()
}

expect read_all("drop") fails io.Error { reason: :missing, .. }

test "envelopes are found at any depth, under any name" {
  put("drop/a.txt", envelope_file(1))
  put("drop/2027/01/.b", envelope_file(2))
  put("drop/{system.decode_file_name([0xff])}", envelope_file(3))
  contents = read_all("drop")
  expect contents.issues() == [1, 2, 3] and contents.rejected.is_empty()
}

test "a half-written file is rejected with its issue" {
  put("drop/a", envelope_file(1))
  put("drop/b", envelope_file(2).replace("00\nend\n", ""))
  contents = read_all("drop")
  expect contents.issues() == [1] and not contents.needs_retry
  expect contents.rejected == [Rejected { file: "b", issue: 2, reason: "it has no closing line" }]
}

test "a file may have 4,096 bytes, and no more" {
  put("drop/a", envelope_file(1).pad_end(4096))
  put("drop/b", envelope_file(2).pad_end(4097))
  contents = read_all("drop")
  expect contents.issues() == [1] and contents.rejected.map(rejected => rejected.file) == ["b"]
}

test "whatever its size, a file that's rejected has the issue that its first line names" (
  issue: Issue,
  is_cancellation: Bool,
) {
  first_line = "{if is_cancellation { "cancel" } else { "issue" }} {issue}\n"
  put("drop/a", first_line.pad_end(each(0, 4095, 4096, 4097, 100_000), each(' ', 'x')))
  expect read_all("drop").rejected.map(rejected => rejected.issue) == [some(issue)]
}

test "a link, or a file or a folder that can't be read, doesn't hide the rest" {
  put("elsewhere", envelope_file(9))
  for issue, name in ["a", "closed/b", "denied"] { put("drop/{name}", envelope_file(issue)) }
  file_details.make_symlink("../elsewhere", "drop/link")
  for name in ["closed", "denied"] { file_details.chmod("drop/{name}", 0) }
  contents = read_all("drop")
  expect contents.issues() == [0] and not contents.needs_retry
  expect contents.rejected.map(rejected => rejected.file) == ["closed", "denied", "link"]
}

// Some of these names are in the way of others, so a folder may be damaged too.
type Name = Int where 0 <= it <= 3
type Place = List<Name> where 1 <= it.size <= 3

fn spell(place: Place) -> Text { place.map(name => "{name}").join("/") }

test "whatever can't be looked up is rejected by name, and hides only what's at or below it" (
  places: List<Place>,
  damaged_places: List<Place>,
) {
  files = places.map(place => "{spell(place)}.txt")
  damaged = damaged_places.flat_map(place => [spell(place), "{spell(place)}.txt"])
  io.make_folders("drop")
  for file in files { put("drop/{file}", envelope_file(1)) }
  Fs.denied = damaged.map(path => "drop/{path}")

  contents = read_all("drop")
  for file in files {
    blocking = damaged.filter(path => "{file}/".starts_with("{path}/")).min_by(path => path.size)
    expect contents.offers.count(offer => offer.file == file)
      == if blocking is none { 1 } else { 0 }
    expect contents.hides(file) == (blocking is not none)
    if blocking is some(path) {
      expect contents.rejected.count(other => other.file == path) == 1
    }
  }

  expect contents.rejected.all(rejected => damaged.has(rejected.file))
}

test "a disk error asks for another try, and a removed file doesn't" {
  var contents = Contents {}
  contents.add_unreadable("gone", :missing)
  expect contents == Contents {}
  contents.add_unreadable("a", each(:other, :busy, :too_many, :changed))
  expect contents.needs_retry
}

test "a reading that's stopped partway fails, and doesn't pass for the whole folder" {
  put("drop/a", envelope_file(1))
  Fs.read.answer_next(:canceled)
  expect read_all("drop") fails io.Error { reason: :canceled, .. }
}
