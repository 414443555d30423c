// One sender's alerts: the status that was last reported, and those that haven't been delivered.
import server/store
import ./status { Status }

const max_waiting = 20

// `body` is the JSON to post. It's saved whole, so that every try sends the same.
pub data Alert { id: Text, body: Text }

// `waiting` is in order, oldest first.
pub type Outbox { pub readonly last_status: Status? = none, pub readonly waiting: List<Alert> = [] }
  claim @waiting.size <= 20

pub Outbox is store.Row
pub Outbox is Equal

pub fn Outbox.new() -> Outbox { Outbox {} }

// Whether a sender that's found to have this status is due an alert.
pub fn Outbox.is_news(self, status: Status) -> Bool {
  claim result
    == if @last_status is some(last) { status != last } else { status is :overdue | :suspicious }

  if @last_status is some(last) { status != last } else { status.needs_attention() }
}

pub fn Outbox.add(edit self, status: Status, take alert: Alert) {
  claim @waiting == (old @waiting).last_items(19) + [old alert]
  claim @last_status == status

  // What would hurt the owner: hearing the same again and again, or not hearing what comes next.
  claim every next: Status { @is_news(next) == (next != status) }

  if @waiting.size == max_waiting { _ = @waiting.remove(0) }
  @waiting.push(alert)
  @last_status = status
}

// From now on, the sender is treated like one that has had no alert.
pub fn Outbox.forget_status(edit self) {
  claim @last_status is none and @waiting == old @waiting

  @last_status = none
}

// The alert may have been pushed out while it was being posted.
pub fn Outbox.remove_delivered(edit self, id: Str) {
  claim @waiting == (old @waiting)[if (old @waiting).first()?.id == id { 1 } else { 0 }..]
  claim @last_status == old @last_status

  // What would hurt the owner: losing the newest alert because another was delivered.
  claim if (old @waiting).last() is some(newest) and newest.id != id { @waiting.last() == newest }

  if @waiting.first()?.id == id { _ = @waiting.remove(0) }
}
