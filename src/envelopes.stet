// An envelope, and the file that the utility sends it in:
//
//     issue 42
//     from 2027-01-07T10:00:00Z
//     until 2027-01-07T10:30:00Z
//     limit 3500
//     end
//
// A cancellation's file has only `cancel 42` and the closing line.
import time

pub type Issue = Int where it >= 0
pub type Watts = Int where it >= 0

// The window includes `from`, and doesn't include `until`.
pub data Envelope { issue: Issue, from: Moment, until: Moment, limit: Watts }

// What a file from the utility says.
pub type Notice = envelope(Envelope) | cancellation(Issue)

// Why a file isn't a notice.
pub table Problem | message: LogLine {
  unfinished      | "it has no closing line"
  not_utf8        | "it isn't UTF-8"
  wrong_lines     | "it needs exactly four lines before the closing line"
  bad_issue       | "line 1 isn't 'issue' and a whole number"
  bad_from        | "line 2 isn't 'from' and an RFC 3339 time"
  bad_until       | "line 3 isn't 'until' and an RFC 3339 time"
  bad_limit       | "line 4 isn't 'limit' and a whole number of watts"
  empty_window    | "its window doesn't end after it begins"
  bad_cancel      | "it needs only 'cancel' and a whole number before the closing line"
}

pub fn parse(contents: [u8]) -> Notice {
  // A file is refused as unfinished exactly when its last line that isn't blank isn't "end".
  claim (fails Problem.unfinished) == not contents.trim_end().ends_with("\nend")
  claim if succeeds and result is :envelope(envelope) { envelope.from < envelope.until }

  body = contents.trim_end().strip_suffix("\nend") else fail Problem.unfinished
  text = body.utf8() else fail Problem.not_utf8
  lines = text.lines()
  if lines is [cancel_line, ..] and cancel_line.starts_with("cancel") {
    if lines.size > 1 { fail Problem.bad_cancel }
    return :cancellation(number_after("cancel ", cancel_line) else fail Problem.bad_cancel)
  }

  [issue_line, from_line, until_line, limit_line] = lines else fail Problem.wrong_lines
  issue = number_after("issue ", issue_line) else fail Problem.bad_issue
  from = time_after("from ", from_line) else fail Problem.bad_from
  until = time_after("until ", until_line) else fail Problem.bad_until
  limit = number_after("limit ", limit_line) else fail Problem.bad_limit
  if until <= from { fail Problem.empty_window }

  :envelope(Envelope { issue, from, until, limit })
}

// Returns the issue that a rejected file names, for the log. The first line has to be complete, or
// the start of "issue 42" would pass for issue 4.
pub fn named_issue(contents: [u8]) -> Issue? {
  (first_line, some(_)) = contents.cut('\n') else return none
  line = (try first_line.utf8()).trim_prefix("\u{feff}")
  number_after("issue ", line) else number_after("cancel ", line)
}

fn number_after(label: Str, line: Str) -> Int? {
  (try line.strip_prefix(label)).trim().parse_digits(10)
}

fn time_after(label: Str, line: Str) -> Moment? {
  time.parse((try line.strip_prefix(label)).trim())
}
