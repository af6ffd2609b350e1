import file_details
import io
import system { FakeDisk }
import ./choices

with Fs, Disk, FileInfo, FileControl = FakeDisk.new()

fn envelope_file(issue: Issue) -> Text {
  "issue {issue}\nfrom 2027-01-07T10:00:00Z\nuntil 2027-01-07T10:30:00Z\nlimit 3500\nend\n"
}

fn put(path: Str, text: Str) { Fs.files[path] = text.bytes }

fn Contents.issues(self) -> List<Issue> {
  choices.uncanceled(@offers.map(offer => offer.notice)).map(envelope => envelope.issue).sorted()
}

expect read_all("drop") fails io.Error { reason: :missing, .. }

test "envelopes are found at any depth, under any name" {
  put("drop/a.txt", envelope_file(1))
  put("drop/2027/01/.b", envelope_file(2))
  put("drop/{system.decode_file_name([0xff])}", envelope_file(3))
  contents = read_all("drop")
  expect contents.issues() == [1, 2, 3] and contents.rejected.is_empty()
}

test "a half-written file is rejected with its issue" {
  put("drop/a", envelope_file(1))
  put("drop/b", envelope_file(2).replace("00\nend\n", ""))
  contents = read_all("drop")
  expect contents.issues() == [1] and not contents.needs_retry
  expect contents.rejected == [Rejected { file: "b", issue: 2, reason: "it has no closing line" }]
}

test "a file may have 4,096 bytes, and no more" {
  put("drop/a", envelope_file(1).pad_end(4096))
  put("drop/b", envelope_file(2).pad_end(4097))
  contents = read_all("drop")
  expect contents.issues() == [1] and contents.rejected.map(rejected => rejected.file) == ["b"]
}

test "a link, or a file or a folder that can't be read, doesn't hide the rest" {
  put("elsewhere", envelope_file(9))
  for issue, name in ["a", "closed/b", "denied"] { put("drop/{name}", envelope_file(issue)) }
  file_details.make_symlink("../elsewhere", "drop/link")
  for name in ["closed", "denied"] { file_details.chmod("drop/{name}", 0) }
  contents = read_all("drop")
  expect contents.issues() == [0] and not contents.needs_retry
  expect contents.rejected.map(rejected => rejected.file) == ["closed", "denied", "link"]
}

test "a disk error asks for another try, and a removed file doesn't" {
  var contents = Contents {}
  contents.add_unreadable("gone", :missing)
  expect contents == Contents {}
  contents.add_unreadable("a", each(:other, :busy, :too_many, :changed))
  expect contents.needs_retry
}

test "a reading that's stopped partway fails, and doesn't pass for the whole folder" {
  put("drop/a", envelope_file(1))
  Fs.read.answer_next(:canceled)
  expect read_all("drop") fails io.Error { reason: :canceled, .. }
}
