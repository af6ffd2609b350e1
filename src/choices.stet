// Which limit applies at a given moment.
import ./envelopes { Envelope, Issue, Notice, Watts }

pub type Choice = fixed(Watts) | envelope(Envelope)

pub fn Choice.limit(self) -> Watts {
  claim if self is :fixed(limit) { result == limit }
  claim if self is :envelope(envelope) { result == envelope.limit }

  match self {
    :fixed(limit) => limit
    :envelope(envelope) => envelope.limit
  }
}

// Returns the envelopes that count.
pub fn uncanceled(notices: [Notice]) -> List<Envelope> {
  // An envelope counts exactly when no cancellation names its issue, before it or after it.
  claim every envelope in result {
    notices.has(:envelope(envelope)) and not notices.has(:cancellation(envelope.issue))
  }

  claim every notice in notices {
    if notice is :envelope(envelope) {
      result.has(envelope) or notices.has(:cancellation(envelope.issue))
    }
  }

  var canceled = Set<Issue>()
  for at, notice in notices {
    invariant every issue: Issue {
      canceled.has(issue) == notices[..at].has(:cancellation(issue))
    }

    if notice is :cancellation(issue) { canceled.add(issue) }
  }

  notices.filter_map(notice => {
    if notice is :envelope(envelope) and not canceled.has(envelope.issue) {
      some(envelope)
    } else {
      none
    }
  })
}

pub fn covers(envelope: Envelope, now: Moment) -> Bool { envelope.from <= now < envelope.until }

// Within one issue, the lower limit wins. The window only decides between equal limits, so that the
// choice never depends on the order of the files.
fn outranks(a: Envelope, b: Envelope) -> Bool {
  if a.issue != b.issue { return a.issue > b.issue }
  if a.limit != b.limit { return a.limit < b.limit }
  if a.until != b.until { return a.until > b.until }
  a.from < b.from
}

pub fn choose(offered: [Envelope], now: Moment, fixed_limit: Watts) -> Choice {
  // The answer is the fixed limit exactly when no window contains now.
  claim (result is :fixed(_)) == not offered.any(other => other.from <= now < other.until)
  claim if result is :fixed(limit) { limit == fixed_limit }

  // Otherwise it's the highest-numbered issue whose window contains now.
  claim if result is :envelope(chosen) {
    offered.has(chosen) and chosen.from <= now < chosen.until and every other in offered {
      if other.from <= now < other.until { other.issue <= chosen.issue }
    }
  }

  // The site never exports more than a current envelope allows, unless a later issue replaces it.
  claim every other in offered {
    if other.from <= now < other.until and result.limit() > other.limit {
      result is :envelope(chosen) and chosen.issue > other.issue
    }
  }

  var best: Envelope? = none
  for envelope in offered {
    if not covers(envelope, now) { continue }
    if best is some(leader) and not outranks(envelope, leader) { continue }
    best = envelope
  }

  if best is some(winner) { :envelope(winner) } else { :fixed(fixed_limit) }
}

// Puts the fixed limit in place of a higher one. That's for a stop, since nobody will then end an
// envelope, and for a choice that an unread envelope or cancellation may overturn.
pub fn capped(current: Choice, fixed_limit: Watts) -> Choice {
  // It never lets the site export more, and never leaves it above the fixed limit.
  claim result.limit() == min(current.limit(), fixed_limit)
  claim result == current or result == :fixed(fixed_limit)

  if current.limit() > fixed_limit { :fixed(fixed_limit) } else { current }
}

// Returns whichever has the lower limit. An equal limit isn't worth a change.
pub fn lower(earlier: Choice?, later: Choice) -> Choice {
  if earlier is some(kept) and kept.limit() <= later.limit() { kept } else { later }
}
