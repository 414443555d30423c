// Brings data from an earlier release up to date, as the server starts.
import server/rules
import ./access
import ./state { database, Sender }

// A sender with no believable backup has its missed nights counted from when it was added. If that
// wasn't recorded, the time of the upgrade is saved in its place, so a restart doesn't move it.
pub fn date_earlier_senders() {
  for id in database.state().senders.all().keys() {
    if database.state().senders.read(id, row => needs_date(access.read_for_service(row))) == true {
      database.change(rules.no_caller(), (state, tx) => {
        stored = state.senders.get(id) else panic("a sender is never removed")
        state.replace_sender(id, Sender { ..access.read_for_service(stored), added_at: tx.now })
      })
    }
  }
}

fn needs_date(sender: Sender) -> Bool {
  sender.added_at is none and sender.history.last_believable() is none
}
