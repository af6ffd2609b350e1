// Sends receipts to the outbox, on a thread of its own, so that they hold up no acknowledgement,
// and an outbox that hangs doesn't hold up the store.
import tasks
import ./alarms { Alarm }
import ./kept { Kept }
import ./outbox { Outbox }

// Sends each receipt as it falls due. What fails is logged, and tried again every second.
pub fn keep_sending() {
  var alarm = Alarm.new("send-receipt")
  while kept.wait_for_due() {
    if not send_due(edit alarm) { _ = tasks.sleep(1s) }
  }
}

// Returns false if one of them failed.
pub fn send_due(edit alarm: Alarm) -> Bool {
  // Only a receipt that's due is sent, and it stays due until the outbox has taken it.
  claim before Outbox.send(sent) {
    last Kept.due returned due and sent is :receipt(receipt) and due.has(receipt)
  }

  claim before Kept.mark_sent(marked) {
    last Outbox.send(sent) returned :done and sent == :receipt(marked)
  }

  for receipt in Kept.due() {
    if not outbox.try_to_send(:receipt(receipt), edit alarm) { return false }
    Kept.mark_sent(receipt)
  }

  true
}
