// These tests break each rule in `State.rules` on purpose. The routes never do, so nothing else
// would notice if a rule were weakened or removed.

import settings
import ./delivery { Address }
import ./samples { bookings, upload_of }

with settings.Given = settings.give(Address { url: none })

const owner_role = 0

fn anns(take sender: Sender) -> Private<Sender> { Private("ann", sender) }

fn new_sender() -> Sender {
  Sender { name: "salon", calendar: Calendar { time_zone: "UTC" } }
}

// Returns whether the rules let someone in this role replace one row with another.
fn is_allowed(
  role: Int,
  old_row: Private<Sender>?,
  new_row: Private<Sender>?,
  user: Str = "ann",
) -> Bool {
  var before = State {}, tx = saved_state.fake_tx(user, Moment.epoch(), role)
  if old_row is some(row) { before.senders.put("id", row) }
  var after = copy before
  if new_row is some(row) { after.senders.put("id", row) } else { after.senders.remove("id") }
  saved_state.run_rules(before, after, edit tx)
  tx.broken_rule is none
}

test "a sender is never removed or given to another owner" {
  row = anns(new_sender())
  expect is_allowed(owner_role, row, anns(Sender { ..new_sender(), name: "renamed" }))
  expect not is_allowed(technician_role, row, none)
  expect not is_allowed(technician_role, row, Private("bo", new_sender()))
}

test "only a technician adds a sender" {
  expect is_allowed(technician_role, none, anns(new_sender()))
  expect not is_allowed(owner_role, none, anns(new_sender()))
}

test "a key or another owner can't change a sender's name or calendar" {
  row = anns(new_sender())
  changed = anns(
    each(
      Sender { ..new_sender(), name: "renamed" },
      Sender {
        ..new_sender(),
        calendar: Calendar { time_zone: "UTC", closed_weekdays: [:monday] },
      },
    )
  )

  expect is_allowed(owner_role, row, changed, "ann")
  expect is_allowed(technician_role, row, changed, "tess")
  expect not is_allowed(owner_role, row, changed, each("bo", "key:1"))
}

test "only a technician changes what a sender ignores" {
  (heeding, ignoring) = (new_sender(), Sender { ..new_sender(), ignored_warnings: [:sameness] })
  (was, now) = each((anns(heeding), anns(ignoring)), (anns(ignoring), anns(heeding)))
  expect is_allowed(technician_role, was, now, "tess")
  expect not is_allowed(owner_role, was, now, each("ann", "bo", "key:1"))
}

fn row_with(take history: History) -> Private<Sender> { anns(Sender { ..new_sender(), history }) }

fn history_of(nights: Int) -> History {
  var history = History.new()
  for night in 1..=nights { _ = history.receive(upload_of(night, bookings(10 + night))) }
  history
}

test "a trusted backup is removed only to make room for the next" {
  full = row_with(history_of(35))
  expect is_allowed(owner_role, full, row_with(history_of(36)))
  expect not is_allowed(technician_role, full, row_with(history_of(each(0, 1, 34, 37))))
}

test "making room can't drop a night, or start a new normal" {
  (before, after) = (history_of(35).trusted, history_of(36).trusted)
  expect may_follow(before, after, owner_role)
  expect not may_follow(before, after[1..], technician_role)

  var restarted = copy after
  restarted[each(1, 34)].is_first_since_acceptance = true
  expect not may_follow(before, restarted, technician_role)
}

test "only a technician accepts a suspicious upload" {
  var history = history_of(2)
  suspect = upload_of(3, "broken")
  _ = history.receive(suspect)
  waiting = row_with(history)
  history.accept(suspect.id, "tess", Moment.epoch())
  expect is_allowed(technician_role, waiting, row_with(history))
  expect not is_allowed(owner_role, waiting, row_with(history))
}

test "a new sender can't come with a history" {
  expect not is_allowed(technician_role, none, row_with(history_of(2)))
}

test "a suspicious upload can't just be added to the trusted ones" {
  first = upload_of(1, bookings(11))
  expect is_trust_earned([], [Trusted { upload: first }], [])

  halved = Trusted { upload: upload_of(2, bookings(5)) }
  expect not is_trust_earned([Trusted { upload: first }], [Trusted { upload: first }, halved], [])
}

test "a shrunken upload can be trusted only if its sender already ignored that" {
  var history = history_of(1)
  heeding = Sender { ..new_sender(), history }
  ignoring = Sender { ..heeding, ignored_warnings: [:shrinkage] }
  expect history.receive(upload_of(2, bookings(7)), [:shrinkage]) is :believable(_)

  expect is_allowed(owner_role, anns(ignoring), anns(Sender { ..ignoring, history }))
  expect not is_allowed(
    technician_role,
    anns(heeding),
    anns(Sender { ..each(heeding, ignoring), history }),
  )
}
