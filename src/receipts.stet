// Sends receipts to the outbox, on a thread of its own, so that they hold up no acknowledgement,
// and an outbox that hangs doesn't hold up the store.
import tasks
import ./acknowledging { Outbox }
import ./alarms { Alarm }
import ./kept { Kept }

// Sends each receipt as it falls due. What fails is logged, and tried again every second.
pub fn keep_sending() {
  var alarm = Alarm.new("send-receipt")
  while kept.wait_for_due() {
    if not send_due(edit alarm) { _ = tasks.sleep(1s) }
  }
}

// Returns false if one of them failed.
pub fn send_due(edit alarm: Alarm) -> Bool {
  // Only a receipt that's due is sent, and it stays due until the outbox has taken it.
  claim before Outbox.send_receipt(sent) { last Kept.due returned due and due.has(sent) }
  claim before Kept.mark_sent(marked) {
    last Outbox.send_receipt(sent) returned :done and sent == marked
  }

  for receipt in Kept.due() {
    answer = Outbox.send_receipt(receipt)
    if answer is not :done {
      alarm.raise(if answer is :failed(reason) { reason } else { "no answer" })
      return false
    }

    alarm.clear()
    Kept.mark_sent(receipt)
  }

  true
}
