// These tests break each rule in `State.rules` on purpose. The routes never do, so nothing else
// would notice if a rule were weakened or removed.

const owner_role = 0

fn anns(take sender: Sender) -> Private<Sender> { Private("ann", sender) }

fn new_sender() -> Sender {
  Sender { name: "salon", calendar: Calendar { time_zone: "UTC" } }
}

// Returns whether the rules let someone in this role replace one row with another.
fn is_allowed(role: Int, old_row: Private<Sender>?, new_row: Private<Sender>?) -> Bool {
  var before = State {}, tx = saved_state.fake_tx("someone", Moment.epoch(), role)
  if old_row is some(row) { before.senders.put("id", row) }
  var after = copy before
  if new_row is some(row) { after.senders.put("id", row) } else { after.senders.remove("id") }
  saved_state.run_rules(before, after, edit tx)
  tx.broken_rule is none
}

test "a sender is never removed or given to another owner" {
  row = anns(new_sender())
  expect is_allowed(owner_role, row, anns(Sender { ..new_sender(), name: "renamed" }))
  expect not is_allowed(technician_role, row, none)
  expect not is_allowed(technician_role, row, Private("bo", new_sender()))
}

test "only a technician adds a sender" {
  expect is_allowed(technician_role, none, anns(new_sender()))
  expect not is_allowed(owner_role, none, anns(new_sender()))
}
