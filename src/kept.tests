import ./envelopes { Envelope, Issue, Watts }

fn at(hour: Int) -> Moment { Moment.epoch() + 1h * hour }

// It covers the first hour.
fn issued(issue: Issue, limit: Watts = 0) -> Notice {
  :envelope(Envelope { issue, from: at(0), until: at(1), limit })
}

fn empty_store() -> Memory {
  var memory = Memory.new(has_store: true)
  memory.load([])
  memory
}

fn Memory.save(edit self) -> List<Notice> { @mark_saved(@snapshot(), at(0)) }
fn Memory.due_notices(self) -> List<Notice> { @due().map(receipt => receipt.notice) }

fn Memory.send_receipts(edit self) {
  for receipt in @due() { @mark_sent(receipt) }
}

test "each different envelope is kept once, unless it's over" {
  var memory = empty_store()
  memory.add([issued(9, 2000), issued(9, 3000), issued(9, 2000)], at(1) - 1us)
  memory.add([issued(10)], at(1))
  expect memory.notices() == [issued(9, 2000), issued(9, 3000)]
}

test "an envelope isn't kept after its cancellation, or along with it" {
  var memory = empty_store()
  memory.add([issued(7), :cancellation(7), :cancellation(8)], at(0))
  memory.add([issued(8)], at(0))
  expect memory.notices() == [:cancellation(7), :cancellation(8)]
}

test "without a store, nothing is kept" {
  var memory = Memory.new(has_store: false)
  memory.add([issued(1), :cancellation(2)], at(0))
  expect memory.notices().is_empty() and memory.is_settled() and not memory.is_unread()
}

test "a receipt is due once its notice has been saved, and only until it's sent" {
  var memory = empty_store()
  memory.add([issued(1)], at(0))
  snapshot = memory.snapshot()
  memory.add([issued(2)], at(0))  // This comes while the store is being written.
  expect memory.due().is_empty()
  expect memory.mark_saved(snapshot, at(0)) == [issued(1)]
  expect memory.due_notices() == [issued(1)] and memory.is_changed()

  expect memory.save() == [issued(2)] and not memory.is_settled()
  memory.send_receipts()
  expect memory.due().is_empty() and not memory.is_settled()
  expect memory.save().is_empty()
  memory.add([issued(1), issued(2)], at(0))
  expect memory.is_settled()
}

test "an envelope leaves a day after it ends, but not before its receipt, and a cancellation stays" {
  var memory = empty_store()
  memory.add([issued(1), :cancellation(2)], at(0))
  _ = memory.save()
  memory.forget_ended(at(1000))
  memory.send_receipts()
  _ = memory.save()
  memory.forget_ended(at(25) - 1us)
  expect memory.notices() == [:cancellation(2), issued(1)] and memory.is_settled()

  memory.forget_ended(each(at(25), at(1_000_000)))
  expect memory.notices() == [:cancellation(2)] and memory.is_changed()
}

test "what's read before the store is, is judged by what the store holds" {
  var memory = Memory.new(has_store: true)
  memory.add([issued(1), issued(2), issued(3), issued(4)], at(0))
  memory.load([
    Entry { notice: issued(1), has_receipt: true },
    Entry { notice: :cancellation(2), has_receipt: true },
    Entry { notice: issued(3), has_receipt: false },
  ])

  expect memory.notices() == [issued(1), :cancellation(2), issued(3), issued(4)]
  expect memory.due().is_empty() and memory.is_changed()
  expect memory.save() == [issued(3), issued(4)]
}

test "a store that turns up is merged, and each notice keeps the later of its two stages" {
  var memory = empty_store()
  memory.add([issued(1), issued(2), issued(3)], at(0))
  _ = memory.save()
  memory.send_receipts()
  memory.add([issued(4), issued(5)], at(0))
  _ = memory.save()
  memory.mark_unread()
  memory.load([
    Entry { notice: issued(1), has_receipt: false },
    Entry { notice: :cancellation(2), has_receipt: true },
    Entry { notice: issued(4), has_receipt: true },
    Entry { notice: issued(6), has_receipt: false },
  ])

  expect memory.notices().size == 7 and memory.due_notices() == [issued(5)]
  expect memory.is_changed() and not memory.is_unread() and memory.save() == [issued(6)]
}

test "reading back what was just saved changes nothing" {
  var memory = empty_store()
  memory.add([issued(1)], at(0))
  _ = memory.save()
  if each(true, false) { memory.send_receipts() }
  _ = memory.save()
  due = memory.due()
  memory.load(memory.snapshot().entries)
  expect memory.due() == due and not memory.is_changed()
}

test "a restart that finds nothing new has nothing to save" {
  var memory = Memory.new(has_store: true)
  memory.add([issued(1)], at(0))
  memory.load([Entry { notice: issued(1), has_receipt: true }])
  expect memory.is_settled()
}
