fn at(minute: Int) -> Moment { Moment.epoch() + 1m * minute }

fn sent(issue: Issue, from: Int, until: Int, limit: Watts) -> Envelope {
  Envelope { issue, from: at(from), until: at(until), limit }
}

fn limit_at(offered: [Envelope], now: Moment) -> Watts { choose(offered, now, 1500).limit() }

expect choose([], at(0), 1500) == :fixed(1500)

test "a window includes its start and not its end" {
  offered = [sent(1, 10, 20, 5000)]
  expect limit_at(offered, at(10) - 1us) == 1500
  expect limit_at(offered, at(10)) == 5000
  expect limit_at(offered, at(20) - 1us) == 5000
  expect limit_at(offered, at(20)) == 1500
}

test "a later issue replaces an earlier one only within its own window" {
  offered = [sent(10, 10, 20, 0), sent(9, 0, 30, 5000)]
  expect [5, 15, 25, 35].map(minute => limit_at(offered, at(minute))) == [5000, 0, 5000, 1500]
}

test "a later issue may raise the limit" {
  expect limit_at([sent(1, 0, 9, 0), sent(2, 0, 9, 8000)], at(1)) == 8000
}

test "an issue for the distant future doesn't replace today's" {
  expect limit_at([sent(1, 0, 9, 0), sent(2, 4_000_000_000, 4_000_000_001, 8000)], at(1)) == 0
}

test "the lower limit wins within one issue" {
  expect limit_at([sent(7, 0, 9, 900), sent(7, 0, 9, 300), sent(7, 0, 9, 600)], at(1)) == 300
}

test "a cancellation withdraws every envelope of its issue, wherever it comes, and no other" {
  var notices = [sent(7, 0, 9, 900), sent(8, 0, 9, 0), sent(7, 9, 20, 300)].map(
    envelope => Notice.envelope(envelope)
  )
  notices.insert(each(0..=3), :cancellation(7))
  expect uncanceled(notices) == [sent(8, 0, 9, 0)]
}

// With so few values, issues often tie and windows often overlap.
type Few = Int where 0 <= it <= 3

test "the order of the files doesn't matter" (drawn: List<(Few, Few, Few, Few)>, minute: Few) {
  offered = drawn.map(((issue, from, length, limit)) => sent(issue, from, from + length + 1, limit))
  expect choose(offered, at(minute), 1500) == choose(offered.reversed(), at(minute), 1500)
}
