// Makes an alert for each change of a sender's status. It's saved in the change that causes it, and
// delivery.stet posts it afterward.
import json { Json }
import settings
import tasks
import server/rules
import server/saved_state { Tx }
import ./access
import ./delivery { Address }
import ./outbox { Alert, Outbox }
import ./state { database, Sender, State }
import ./status { Status }
import ./views { SenderView }

data Body is Json { id: Text, owner: Text, sender: SenderView, text: Text }

// This runs at the end of every change, so no route has to remember it.
pub fn report_edits(before: State, edit after: State, edit tx: Tx) {
  if settings.Given<Address>.get().url is none { return }

  for id in edited_senders(before, after) {
    // A new sender has nothing to report.
    (some(earlier), some(later)) = (before.senders.get(id), after.senders.get(id)) else continue
    (was, now) = (access.read_for_service(earlier), access.read_for_service(later))

    // Time may have changed the status before this edit did.
    report(edit after, edit tx, id, later.owner, was)

    // A first backup makes no alert. If the last alert said `no_backup_yet`, `ok` would be news,
    // now or after a restart, so that's forgotten.
    if status.of(was, tx.now) is :no_backup_yet and status.of(now, tx.now) is :ok {
      delivery.edit_outbox(edit after, id, later.owner, outbox => outbox.forget_status())
    }

    report(edit after, edit tx, id, later.owner, now)
  }
}

// The table keeps no log of its edits, but `all_changes` visits this change's without reading every
// row. It stops at the first false, so this always answers true.
fn edited_senders(before: State, after: State) -> List<Text> {
  var ids = List<Text>()
  _ = after.senders.all_changes(before.senders, (id, _, _) => {
    ids.push(id)
    true
  })

  ids
}

// Reports what time alone has changed, and whatever changed during a stop or without the setting.
// It looks at every sender, since a time that was worked out ahead would miss a clock that's set
// back.
pub fn watch_forever() {
  loop {
    for batch in database.state().senders.all().keys().chunks(50) {
      now = Clock.now()
      changed = batch.filter(id => has_news(database.state(), id, now))
      if not changed.is_empty() {
        database.change(rules.no_caller(), (state, tx) => report_all(edit state, edit tx, changed))
      }

      if not tasks.yield_now() { return }
    }

    if tasks.sleep(20s) is not :woke { return }
  }
}

fn has_news(state: State, id: Str, now: Moment) -> Bool {
  current = state.senders.read(id, row => status.of(access.read_for_service(row), now))
    else panic("a sender is never removed")
  is_news(state, id, current)
}

fn report_all(edit state: State, edit tx: Tx, ids: [Text]) {
  tx.allow_when_full()  // A full disk may be why no backup comes.
  for id in ids {
    stored = state.senders.get(id) else panic("a sender is never removed")
    report(edit state, edit tx, id, stored.owner, access.read_for_service(stored))
  }
}

fn report(edit state: State, edit tx: Tx, id: Str, owner_id: Str, sender: Sender) {
  // A status is reported once, and one that has been reported changes nothing.
  spec current = status.of(sender, (old tx).now)
  claim not is_news(state, id, current)
  claim if not is_news(old state, id, current) { identical(state, old state) }

  if not is_news(state, id, status.of(sender, tx.now)) { return }

  owner = (tx.members.get(owner_id) else panic("an account is never removed")).name
  shown = views.sender_view(id, sender, tx.now)
  body = Body { id: tx.new_id(), owner, sender: shown, text: describe(owner, shown) }
  alert = Alert { id: body.id, body: json.encode(body) }
  enqueue(edit state, id, owner_id, shown.status, alert)
  delivery.post_soon(state, edit tx, id)
}

fn enqueue(edit state: State, id: Str, owner_id: Str, current: Status, alert: Alert) {
  claim not is_news(state, id, current)

  delivery.edit_outbox(edit state, id, owner_id, outbox => outbox.add(current, alert))
}

fn is_news(state: State, id: Str, current: Status) -> Bool {
  state.outboxes.read(id, row => access.read_for_service(row).is_news(current))
    else Outbox.new().is_news(current)
}

fn describe(owner: Str, sender: SenderView) -> Text {
  var lines: List<Text> = [
    "The status of {owner}'s sender \"{sender.name}\" is {sender.status.name}.",
  ]
  for warning in sender.warnings { lines.push(warning.message) }
  lines.push(match sender.last_believable {
    some(backup) => "The last believable backup is from the night of {backup.follows_day}."
    none => "There is no believable backup."
  })

  lines.join("\n")
}
