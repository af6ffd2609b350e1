import time

const sample = "issue 42\nfrom 2027-01-07T10:00:00Z\nuntil 2027-01-07T10:30:00Z\nlimit 3500\nend\n"

fn moment(text: Str) -> Moment { time.parse(text) else panic("the test's time is valid") }

test "an envelope is read" {
  expect parse(sample) == :envelope(Envelope {
    issue: 42,
    from: moment("2027-01-07T10:00:00Z"),
    until: moment("2027-01-07T10:30:00Z"),
    limit: 3500,
  })
}

test "line endings, a byte order mark and time zones don't change it" {
  variant = each(
    sample.replace("\n", "\r\n"),
    sample.replace("end\n", "end"),
    "{sample}\n\n",
    "\u{feff}{sample}",
    sample.replace("T10:00:00Z", "T20:30:00+10:30"),
  )
  expect parse(variant) == parse(sample)
  expect named_issue(variant) == 42
}

test "a file that's cut off anywhere before the end of its closing line is unfinished" {
  written = sample[..each(0..sample.size - 1)]
  expect parse(written) fails :unfinished
  expect named_issue(written) == if written.contains("\n") { some(42) } else { none }
}

expect parse("{sample}issue 43\n") fails :unfinished
expect parse(sample.replace("3500\nend", "3500 end")) fails :unfinished
expect parse("{sample}\u{0}\u{0}") fails :unfinished
expect parse(concat([[0xff], sample])) fails :not_utf8
expect parse("{sample}{sample}") fails :wrong_lines
expect parse(sample.replace("limit 3500\n", "")) fails :wrong_lines
expect parse(sample.replace("42", "-1")) fails :bad_issue
expect parse(sample.replace("10:00:00Z", "10:00:00")) fails :bad_from
expect parse(sample.replace("10:30", "25:30")) fails :bad_until
expect parse(sample.replace("10:30", "10:00")) fails :empty_window
expect parse(sample.replace("10:30", "09:00")) fails :empty_window

test "each line needs its own label, so that one field can't pass for another" {
  expect parse(sample.replace("issue", "limit")) fails :bad_issue
  expect parse(sample.replace("from", "until")) fails :bad_from
  expect parse(sample.replace("until", "from")) fails :bad_until
  expect parse(sample.replace("limit", each("issue", "limit_kw"))) fails :bad_limit
}

test "a limit is a whole number of watts" {
  limit = each("", "-5", "+5", "3.5", "3500 W", "9223372036854775808")
  expect parse(sample.replace("3500", limit)) fails :bad_limit
}

test "any issue, window and limit read back" (issue: Issue, start: u32, length: u32, limit: Watts) {
  from = Moment.from_seconds(Int(start))
  until = from + 1s * (Int(length) + 1)
  expect parse("issue {issue}\nfrom {from}\nuntil {until}\nlimit {limit}\nend\n")
    == :envelope(Envelope { issue, from, until, limit })
}

test "a damaged file is read or refused without a panic" (position: u8, byte: u8) {
  var damaged = copy sample.bytes
  damaged[Int(position) % sample.size] = byte
  _ = named_issue(damaged)
  notice = parse(damaged) catch _ { return }
  expect notice is :envelope(envelope) and envelope.from < envelope.until
}

const cancellation = "cancel 42\nend\n"

test "a cancellation is read as an envelope is" {
  variant = each(cancellation, "cancel 42\r\nend\r\n", "cancel 42\nend", "\u{feff}{cancellation}\n")
  expect parse(variant) == :cancellation(42)
}

test "a cancellation that's cut off anywhere is unfinished, and names no other issue" {
  written = cancellation[..each(0..cancellation.size - 1)]
  expect parse(written) fails :unfinished
  expect named_issue(written) == if written.contains("\n") { some(42) } else { none }
}

test "a cancellation has one whole number, and no other line" {
  rest = each("", " ", "42", " -1", " 4 2", " all", " 42\ncancel 43", " 42\n\nlimit 0")
  expect parse("cancel{rest}\nend\n") fails :bad_cancel
}

expect parse("issue 42\nend\n") fails :wrong_lines
