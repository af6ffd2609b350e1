// What the follower writes for others: the inverter's control file, and the utility's outbox.
import cores
import io
import tasks
import time
import ./applying { Inverter }
import ./envelopes { Envelope, Watts }
import ./outbox { Acknowledgement, Message, Outbox, Receipt }

// A limit is one short line, so a longer file holds none.
const max_control_bytes = 4096

pub data ControlFile { path: Path }

pub ControlFile is Inverter {
  fn set_limit(self, limit: Watts) -> Inverter.set_limit {
    // The limit counts as set only once it's durably in the control file. Otherwise a power cut
    // could keep an acknowledgement and lose its limit.
    claim (result is :done) == (io.save returned _)
    claim before io.save(path, written, durable) {
      path == @path and written == "{limit}\n".bytes and durable
    }

    claim io.save called
    claim never uses files except [io.save]

    // The thread stays free, so that a write that hangs can be logged.
    tasks.uncanceled(
      forever,
      () => cores.without_blocking(() => io.save(@path, "{limit}\n")),
    ) catch e {
      io.Error(failure) = e else panic("nothing interrupts it")
      return :failed(failure.text())
    }

    :done
  }

  fn read_limit(self) -> Inverter.read_limit {
    claim before io.read(path) { path == @path }
    claim never uses files except [io.stat, io.read]

    cores.without_blocking(() => read_control_file(@path)) catch e {
      match e {
        io.Error { reason: :missing | :too_large, .. } => :no_limit
        io.Error(failure) => :failed(failure.text())
        cores.Interrupted(_) => :failed("no answer")
      }
    }
  }
}

fn read_control_file(path: Path) -> Inverter.read_limit {
  // Reading a pipe or a device could wait forever, or take away what's meant for the inverter.
  stat = io.stat(path) else return :no_limit
  if stat.kind is not :file { fail io.error(path, :not_file) }

  contents = io.read(path, max_control_bytes)
  limit = contents.trim().parse_digits(10) else return :no_limit
  if contents == "{limit}\n".bytes { :exactly(limit) } else { :roughly(limit) }
}

pub data OutboxFolder { path: Path }

pub OutboxFolder is Outbox {
  fn send(self, message: Message) -> Outbox.send {
    // It counts as sent only once it's durably saved.
    claim (result is :done) == (io.save returned _)
    claim before io.save(_, _, durable) { durable }

    // An acknowledgement has its issue and its limit.
    claim before io.save(_, written, _) {
      if message is :acknowledgement(sent) {
        match sent.choice {
          :fixed(limit) => written.starts_with("fixed\nlimit {limit}\n")
          :envelope(applied) =>
            written.starts_with("issue {applied.issue}\nlimit {applied.limit}\n")
        }
      }
    }

    // It goes in the outbox. Saving to an invalid path just fails.
    claim before io.save(path, _, _) {
      if path.is_valid() { path.bytes.starts_with(@path.bytes) }
    }

    claim never uses files except [io.make_folders, io.save]

    save_message(@path, message) catch e { return :failed(e.text()) }
    :done
  }
}

fn save_message(folder: Path, message: Message) {
  // Whoever collects the messages may have taken the whole folder.
  io.make_folders(folder)
  match message {
    :acknowledgement(acknowledgement) => save_acknowledgement(folder, acknowledgement)
    :receipt(receipt) => save_receipt(folder, receipt)
  }
}

fn save_acknowledgement(folder: Path, acknowledgement: Acknowledgement) {
  Acknowledgement { choice, applied_at, repeat } = acknowledgement
  stamp = format_time(applied_at)
  source = match choice {
    :fixed(_) => "fixed"
    :envelope(envelope) => "issue {envelope.issue}"
  }

  label = if repeat is some(number) { "-repeat-{number}" } else { "" }
  name = "{name_for(applied_at)}{label}-{source.replace(" ", "-")}.ack"
  io.save("{folder}/{name}", "{source}\nlimit {choice.limit()}\napplied {stamp}\nend\n")
}

fn save_receipt(folder: Path, receipt: Receipt) {
  (subject, text) = match receipt.notice {
    :cancellation(issue) => ("canceled-{issue}", "canceled {issue}\nend\n")
    :envelope(Envelope { issue, from, until, limit }) => (
      "kept-{issue}",
      "kept {issue}\nfrom {format_time(from)}\nuntil {format_time(until)}\nlimit {limit}\nend\n",
    )
  }

  io.save("{folder}/{name_for(receipt.stored_at)}-{subject}-{receipt.position}.receipt", text)
}

fn format_time(moment: Moment) -> Text { time.Timestamp.of(moment).format_fixed(6) }

// Names sort by time, and have no colons, which some disks refuse.
fn name_for(moment: Moment) -> Text { format_time(moment).replace("-", "").replace(":", "") }
