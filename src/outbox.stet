// What the follower sends to the utility, and the port that takes it.
import ./alarms { Alarm }
import ./choices { Choice }
import ./envelopes { Notice }

// Repeats are numbered, so that each has a new name even if the clock is set back.
pub data Acknowledgement { choice: Choice, applied_at: Moment, repeat: Int? = none }

// The time and the position in the store only serve to give the receipt a new name.
pub data Receipt { notice: Notice, stored_at: Moment, position: Int }

pub type Message = acknowledgement(Acknowledgement) | receipt(Receipt)

// Sending the same thing again is harmless. There's no time limit, since a call on a file
// can't be cut short, and no limit waits for it.
pub port Outbox {
  send(message: Message) keeps within forever -> done | failed(LogLine)
}

// Returns whether the outbox took the message, and raises the alarm if it didn't.
pub fn try_to_send(message: Message, edit alarm: Alarm) -> Bool {
  answer = Outbox.send(message)
  match answer {
    :done => alarm.clear()
    :failed(reason) => alarm.raise(reason)
    :timed_out | :canceled | :malformed => alarm.raise("no answer")
  }

  answer is :done
}
