// Posts the alerts that are waiting. A sender has one job at a time, for its oldest alert, so its
// alerts go in order and hold up no other sender's.
import error
import json { Json }
import settings
import web
import server/jobs
import server/private_rows { Private }
import server/saved_state { Tx }
import ./access
import ./outbox { Alert, Outbox }
import ./state { database, State }

// With no `url`, no alert is made or posted.
pub data Address { url: Url? }

pub fn Address.from_settings() -> Address {
  // `settings.url` would also take a WebSocket's address.
  if settings.text("ALERT_URL") is some(given) and not given.lower_ascii().starts_with("http") {
    fail settings.invalid("ALERT_URL", "it must be an http or https address")
  }

  Address { url: settings.url("ALERT_URL") }
}

data Posting { sender_id: Text, alert_id: Text }
Posting is Json { is_saved = true }

data Postings {}

Postings is jobs.Queue {
  name = "alerts"
  Value = Posting
}

pub inline fn edit_outbox(
  edit state: State,
  sender_id: Str,
  owner_id: Str,
  change: fn(edit Outbox),
) {
  var outbox =
    state.outboxes.read(sender_id, row => copy access.read_for_service(row)) else Outbox.new()
  change(edit outbox)
  state.outboxes.put(sender_id, Private(owner_id, outbox))
}

fn oldest_waiting(state: State, sender_id: Str) -> Alert? {
  try state.outboxes.read(sender_id, row => copy access.read_for_service(row).waiting.first())
}

// Call this whenever the sender's waiting alerts have changed.
pub fn post_soon(state: State, edit tx: Tx, sender_id: Str) {
  oldest = oldest_waiting(state, sender_id) else return
  if Postings {}.count_for(tx, sender_id) == 0 {
    Postings {}.add(edit tx, sender_id, Posting { sender_id, alert_id: oldest.id })
  } else {
    // The address may be back, and then a new alert shouldn't wait out an older one's pause.
    Postings {}.retry_now_for(edit tx, sender_id)
  }
}

pub fn post_forever(url: Url) {
  options = jobs.Options { waits: jobs.doubling(5s, 10m), give_up: :not_ever }
  Postings {}.run(database, :exact, job => try_posting(url, job.value), finish, options)
}

type Outcome = delivered | pushed_out

fn try_posting(url: Url, posting: Posting) -> Outcome {
  claim before web.send(to, sending) { to == url and sending.max_redirects == 0 }
  claim if succeeds and result is :delivered {
    last web.send returned answer and answer.status() is some(code) and code / 100 == 2
  }

  alert = oldest_waiting(database.state(), posting.sender_id) else return :pushed_out
  if alert.id != posting.alert_id { return :pushed_out }

  request = web.Request { method: "POST", body: :json(alert.body), timeout: 10s, status_only: true }
  sent = web.send(url, request)
  if not is_success(sent) {
    fail error.other("the alert wasn't taken: {sent.describe()}")
  }

  :delivered
}

fn is_success(sent: web.SendResult) -> Bool { sent.status() is some(code) and 200 <= code <= 299 }

fn finish(edit state: State, edit tx: Tx, posting: Posting, outcome: Outcome) {
  claim if outcome is not :delivered { identical(state, old state) }

  if outcome is :delivered {
    owner_id = state.outboxes.read(posting.sender_id, row => copy row.owner)
      else panic("an outbox is never removed")
    edit_outbox(
      edit state,
      posting.sender_id,
      owner_id,
      it => it.remove_delivered(posting.alert_id),
    )
  }

  post_soon(state, edit tx, posting.sender_id)
}
