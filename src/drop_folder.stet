// Reads every file below the drop folder. The utility fills it, so no link in it is followed.
import io
import system
import ./envelopes { Issue, Notice }

// An envelope is five short lines. This keeps a stray download from filling the memory.
const max_file_bytes = 4096

pub data Offer { file: Text, notice: Notice }
pub data Rejected { file: Text, issue: Issue?, reason: LogLine }

pub data Contents {
  offers: List<Offer> = [],
  rejected: List<Rejected> = [],
  // The files and folders that may hold envelopes, but couldn't be read. "" is the drop folder.
  unreadable: Set<Text> = Set(),
  // Something couldn't be read, for a reason that may pass with no change to the folder.
  needs_retry: Bool = false,
}

pub fn read_all(path: Path) -> Contents {
  // Every notice that's offered is one that the parser accepted.
  claim if succeeds {
    every offer in result.offers { envelopes.parse returned offer.notice }
  }

  // The whole of this folder is listed, and each file in the list is read.
  claim before io.Folder.open_to_read(opened) { opened == path }
  claim if succeeds {
    last io.Folder.walk(path: below) returned entries and below == "" and every entry in entries {
      entry.stat.kind is :folder or io.Folder.read(path: entry.name) called
    }
  }

  // The parser gets each file just as it was read, and no notice that it accepts is left out.
  claim before envelopes.parse(parsed) { last io.Folder.read returned bytes and parsed == bytes }
  claim after io.Folder.read returned bytes { envelopes.parse(bytes) called }
  claim if succeeds {
    every envelopes.parse returned notice { result.offers.any(offer => offer.notice == notice) }
  }

  // A reading that's stopped partway never passes for the whole folder.
  claim if succeeds {
    every io.Folder.read failed e { e.reason is not :canceled }
  }

  folder = io.Folder.open_to_read(path)
  var contents = Contents {}
  entries = folder.walk(
    enter: _ => true,
    on_failure: (subfolder, e) => contents.add_unreadable(subfolder, e.reason),
  )

  for entry in entries {
    if entry.stat.kind is :folder { continue }
    bytes = folder.read(entry.name, max_file_bytes) catch e {
      if e.reason is :canceled { fail e }
      contents.add_unreadable(entry.name, e.reason)
      continue
    }

    contents.add_file(entry.name, bytes)
  }

  contents
}

fn Contents.add_file(edit self, file: Str, bytes: [u8]) {
  // A file without its closing line adds no envelope and no cancellation.
  claim if not bytes.trim_end().ends_with("\nend") { @offers == old @offers }

  // No file is passed over: each one is either offered or rejected.
  claim @offers.size + @rejected.size == (old @offers).size + (old @rejected).size + 1

  notice = envelopes.parse(bytes) catch problem {
    @rejected.push(Rejected { file, issue: envelopes.named_issue(bytes), reason: problem.message })
    return
  }

  @offers.push(Offer { file, notice })
}

fn Contents.add_unreadable(edit self, file: Str, reason: system.FsError) {
  if reason is :missing { return }  // It was removed after it was listed.
  if reason.is_transient() or reason is :changed | :other { @needs_retry = true }
  if not shows_no_envelope(reason) { @unreadable.add(file) }
  @rejected.push(Rejected { file, issue: none, reason: "{reason}" })
}

// Returns what's known of a drop folder that couldn't be opened or listed.
pub fn Contents.after_failure(reason: system.FsError) -> Contents {
  var contents = Contents { needs_retry: true }
  if not shows_no_envelope(reason) { contents.unreadable.add("") }
  contents
}

// Any other failure says nothing about what's there.
fn shows_no_envelope(reason: system.FsError) -> Bool {
  reason is :missing | :not_folder | :is_folder | :not_file | :link | :too_large
}

// Whether this reading couldn't see what the file holds.
pub fn Contents.hides(self, file: Str) -> Bool {
  if @unreadable.is_empty() { return false }

  var place = file
  while not @unreadable.has(place) {
    (parent, some(_)) = place.cut_last('/') else return @unreadable.has("")
    place = parent
  }

  true
}
