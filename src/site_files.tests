import clock { FakeClock }
import io
import system { FakeDisk, FakeLog }
import ./acknowledging { Backlog, Unsent }
import ./alarms { Alarm }
import ./applying { Applier }
import ./choices { Choice }
import ./envelopes { Envelope, Notice }

with Fs, Disk, FileInfo, FileControl = FakeDisk.new(),
  Clock = FakeClock { ms: 1_799_316_000_000, frozen: true },
  Log = FakeLog.new()

fn apply(choice: Choice) {
  var applier = Applier.new(), alarm = Alarm.new("acknowledge")
  with Inverter = ControlFile { path: "limit" },
      Outbox = OutboxFolder { path: "outbox" },
      Unsent = Backlog.new() {
    applier.apply(choice)
    _ = acknowledging.send_waiting(edit alarm)
  }
}

fn issue_42() -> Choice {
  :envelope(Envelope { issue: 42, from: Clock.now(), until: Clock.now() + 1h, limit: 3500 })
}

test "an envelope's limit and acknowledgement" {
  apply(issue_42())
  expect io.read_text("limit") == "3500\n"
  expect io.read_text("outbox/20270107T100000.000000Z-issue-42.ack")
    == "issue 42\nlimit 3500\napplied 2027-01-07T10:00:00.000000Z\nend\n"
}

test "the fixed limit and its acknowledgement" {
  apply(:fixed(1500))
  expect io.read_text("limit") == "1500\n"
  expect io.read_text("outbox/20270107T100000.000000Z-fixed.ack")
    == "fixed\nlimit 1500\napplied 2027-01-07T10:00:00.000000Z\nend\n"
}

test "an acknowledgement that's sent late, and twice, is one file with the time it was applied" {
  late = Acknowledgement { choice: :fixed(1500), applied_at: Clock.now() - 1h }
  with Outbox = OutboxFolder { path: "outbox" } {
    for _ in 0..2 { expect Outbox.send(:acknowledgement(late)) is :done }
  }

  expect io.list_names("outbox") == ["20270107T090000.000000Z-fixed.ack"]
  expect io.read_text("outbox/20270107T090000.000000Z-fixed.ack")
    == "fixed\nlimit 1500\napplied 2027-01-07T09:00:00.000000Z\nend\n"
}

test "a repeat has the same four lines, and a name of its own even at the same time" {
  with Outbox = OutboxFolder { path: "outbox" } {
    for repeat in [none, some(1), some(2)] {
      sent = Acknowledgement { choice: issue_42(), applied_at: Clock.now(), repeat }
      expect Outbox.send(:acknowledgement(sent)) is :done
    }
  }

  expect io.list_names("outbox") == [
    "20270107T100000.000000Z-issue-42.ack",
    "20270107T100000.000000Z-repeat-1-issue-42.ack",
    "20270107T100000.000000Z-repeat-2-issue-42.ack",
  ]
  for name in io.list_names("outbox") {
    expect io.read_text("outbox/{name}")
      == "issue 42\nlimit 3500\napplied 2027-01-07T10:00:00.000000Z\nend\n"
  }
}

test "each receipt is one file with a name of its own, even if it's sent twice" {
  now = Clock.now()
  envelope = Envelope { issue: 42, from: now, until: now + 30m, limit: 3500 }
  notices: List<Notice> = [
    :envelope(envelope),
    :envelope(Envelope { ..envelope, limit: 0 }),
    :cancellation(42),
  ]
  with Outbox = OutboxFolder { path: "outbox" } {
    for position, notice in notices + notices {
      expect Outbox.send(:receipt(Receipt { notice, stored_at: now, position: position % 3 }))
        is :done
    }
  }

  expect io.list_names("outbox").size == 3
  expect io.read_text("outbox/20270107T100000.000000Z-kept-42-0.receipt")
    == "kept 42\nfrom 2027-01-07T10:00:00.000000Z\nuntil 2027-01-07T10:30:00.000000Z\nlimit 3500\nend\n"
  expect io.read_text("outbox/20270107T100000.000000Z-canceled-42-2.receipt")
    == "canceled 42\nend\n"
}

test "nothing is acknowledged if the control file can't be written" {
  io.make_folders("limit")
  apply(issue_42())
  expect not io.exists("outbox")
  expect Log.lines == [`error: failing work=set-limit reason="limit": it's a folder`]
}

test "a control file that's a folder or is denied can't be read, which isn't the same as missing" {
  with Inverter = ControlFile { path: "limit" } {
    expect Inverter.read_limit() is :no_limit
    if each(true, false) { io.make_folders("limit") } else { Fs.denied.push("limit") }
    expect Inverter.read_limit() is :failed(_)
  }
}

test "a power cut never leaves half a limit, or an acknowledgement without its limit" {
  io.save("limit", "1500\n")
  io.make_folders("outbox")
  Disk.power_loss_after = each(0..16)
  apply(issue_42())
  Disk.restart(each(0..10))

  limit = io.read_text("limit")
  is_acknowledged = io.list_names("outbox").any(name => name.ends_with(".ack"))
  expect limit == "3500\n" or (limit == "1500\n" and not is_acknowledged)
}
