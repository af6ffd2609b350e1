// Reads every file below the drop folder. The utility fills it, so no link in it is followed.
import io
import system
import ./envelopes { Issue, Notice }

// An envelope is five short lines. This keeps a stray download from filling the memory.
const max_file_bytes = 4096

pub data Offer { file: Text, notice: Notice }
pub data Rejected { file: Text, issue: Issue?, reason: LogLine }

pub data Contents {
  offers: List<Offer> = [],
  rejected: List<Rejected> = [],
  // The files and folders that may hold envelopes, but couldn't be read. "" is the drop folder.
  unreadable: Set<Text> = Set(),
  // Something couldn't be read, for a reason that may pass with no change to the folder.
  needs_retry: Bool = false,
}

pub fn read_all(path: Path) -> Contents {
  // It changes nothing, and reads nothing but what's below the folder that it opens.
  claim never uses files except [
    io.Folder.open_to_read,
    io.Folder.list_names,
    io.Folder.read,
    io.Folder.open,
    io.File.read_exact,
  ]

  // Every notice that's offered is one that the parser accepted.
  claim if succeeds {
    every offer in result.offers { envelopes.parse returned offer.notice }
  }

  // This folder and each one that's found in it is listed, and every name in those lists is tried.
  claim before io.Folder.open_to_read(opened) { opened == path }
  claim if succeeds { io.Folder.list_names(path: "") returned _ }
  claim after io.Folder.read(path: name) failed e {
    e.reason is not :is_folder or io.Folder.list_names(path: name) called
  }

  claim if succeeds {
    after io.Folder.list_names(path: parent) returned listed {
      every name in listed {
        if name_below(parent, name) returns whole { io.Folder.read(path: whole) called }
      }
    }
  }

  // Once the drop folder has been listed, nothing that's wrong below it ends the reading.
  claim if io.Folder.list_names(path: "") returned _ {
    succeeds or fails io.Error { reason: :canceled, .. }
  }

  // The parser gets each file just as it was read, and no notice that it accepts is left out.
  claim before envelopes.parse(parsed) { last io.Folder.read returned bytes and parsed == bytes }
  claim after io.Folder.read returned bytes { envelopes.parse(bytes) called }
  claim if succeeds {
    every envelopes.parse returned notice { result.offers.any(offer => offer.notice == notice) }
  }

  // A reading that's stopped partway never passes for the whole folder.
  claim if succeeds {
    every io.Folder.read failed e { e.reason is not :canceled }
  }

  folder = io.Folder.open_to_read(path)

  // A walk would give up a whole folder for one name that can't be looked up.
  var contents = Contents {}, names = list_below(folder, ""), tried = 0
  while tried < names.size {
    invariant after io.Folder.list_names(path: parent) returned listed {
      every entry in listed {
        if name_below(parent, entry) returns whole {
          io.Folder.read(path: whole) called or names[tried..].has(whole)
        }
      }
    }

    name = names[tried]
    tried += 1
    below = contents.add_entry(folder, name) catch e {
      if e.reason is :canceled { fail e }
      contents.add_unreadable(name, e.reason)
      continue
    }

    names.append(below)
  }

  contents
}

// Adds a file, or returns the names in a folder.
fn Contents.add_entry(edit self, folder: io.Folder, name: Str) -> List<Text> {
  bytes = folder.read(name, max_file_bytes) catch e {
    if e.reason is :is_folder { return list_below(folder, name) }
    if e.reason is not :too_large { fail e }

    @rejected.push(Rejected {
      file: name,
      issue: leading_issue(folder, name),
      reason: "{e.reason}",
    })

    return []
  }

  @add_file(name, bytes)
  []
}

// For a file that's too large. This is only for the log, so it's rejected whatever comes of it.
fn leading_issue(folder: io.Folder, name: Str) -> Issue? {
  start = folder.open(name).read_exact(0, max_file_bytes) catch _ { none }
  envelopes.named_issue(try start)
}

fn list_below(folder: io.Folder, parent: Str) -> List<Text> {
  folder.list_names(parent).map(name => name_below(parent, name))
}

fn name_below(parent: Str, name: Str) -> Text {
  if parent.is_empty() { name } else { "{parent}/{name}" }
}

fn Contents.add_file(edit self, file: Str, bytes: [u8]) {
  // A file without its closing line adds no envelope and no cancellation.
  claim if not bytes.trim_end().ends_with("\nend") { @offers == old @offers }

  // No file is passed over: each one is either offered or rejected.
  claim @offers.size + @rejected.size == (old @offers).size + (old @rejected).size + 1

  notice = envelopes.parse(bytes) catch problem {
    @rejected.push(Rejected { file, issue: envelopes.named_issue(bytes), reason: problem.message })
    return
  }

  @offers.push(Offer { file, notice })
}

fn Contents.add_unreadable(edit self, file: Str, reason: system.FsError) {
  if reason is :missing { return }  // It was removed after it was listed.
  if reason.is_transient() or reason is :changed | :other { @needs_retry = true }
  if not shows_no_envelope(reason) { @unreadable.add(file) }
  @rejected.push(Rejected { file, issue: none, reason: "{reason}" })
}

// Returns what's known of a drop folder that couldn't be opened or listed.
pub fn Contents.after_failure(reason: system.FsError) -> Contents {
  var contents = Contents { needs_retry: true }
  if not shows_no_envelope(reason) { contents.unreadable.add("") }
  contents
}

// Any other failure says nothing about what's there.
fn shows_no_envelope(reason: system.FsError) -> Bool {
  reason is :missing | :not_folder | :is_folder | :not_file | :link
}

// Whether this reading couldn't see what the file holds.
pub fn Contents.hides(self, file: Str) -> Bool {
  if @unreadable.is_empty() { return false }

  var place = file
  while not @unreadable.has(place) {
    (parent, some(_)) = place.cut_last('/') else return @unreadable.has("")
    place = parent
  }

  true
}
