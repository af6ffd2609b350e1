// Sends receipts to the outbox, on a thread of its own, so that they hold up no acknowledgement,
// and an outbox that hangs doesn't hold up the store.
import tasks
import ./acknowledging { Outbox }
import ./alarms { Alarm }
import ./kept { Kept }

// Sends each receipt as it falls due. What fails is logged, and tried again every second.
pub fn keep_sending() {
  var alarm = Alarm.new("send-receipt")
  while kept.wait_for_due() {
    if not send_due(edit alarm) { _ = tasks.sleep(1s) }
  }
}

// Returns false if one of them failed.
fn send_due(edit alarm: Alarm) -> Bool {
  for receipt in Kept.due() {
    answer = Outbox.send_receipt(receipt)
    if answer is not :done {
      alarm.raise(if answer is :failed(reason) { reason } else { "no answer" })
      return false
    }

    alarm.clear()
    Kept.mark_sent(receipt)
  }

  true
}
