// The routes that set senders up, and show how they are doing.
import error
import json { Json }
import server/account
import server/api_keys
import server/http { Created, Reply, Request, Response, SignedIn, Staff }
import server/members
import server/private_rows { Private }
import server/verbs { Verbs }
import ./access
import ./calendar { Calendar }
import ./state { database, Sender, SenderName }
import ./views { SenderView, sender_view }

pub fn add_routes(edit router: http.Router<Text>) {
  router.write("POST /senders", create)
  router.read("GET /senders", list)
  router.read("GET /senders/:id", show)
  router.write("PUT /senders/:id/calendar", set_calendar)
  router.with(members.slow, group => group.write("POST /senders/:id/key", replace_key))
}

// `owner` is the name that the owner logs in with.
data NewSender is Json { owner: Text, name: SenderName, calendar: Calendar }

fn create(technician: Staff<Text>, request: Request, new: NewSender) -> Response {
  database.write(request, technician, (state, tx) => {
    access.permit_technician(tx)
    owner = error.check_field("owner", tx.members.by_name(new.owner), "isn't a member's name")
    (id, sender) = (tx.new_id(), Sender { name: new.name, calendar: new.calendar })
    state.senders.insert(id, Private(owner.id, sender))
    Created(sender_view(id, sender)).respond()
  })
}

type PageSize = Int where 1 <= it <= 200
data Wanted is http.Query { after: Text = "", limit: PageSize = 50 }

// `next` is the `after` that gets the following page.
data SenderPage { senders: List<SenderView>, next: Text? }
SenderPage is Json { writes_null = true }

fn list(caller: SignedIn<Text>, request: Request, wanted: Wanted) -> SenderPage {
  database.read(request, state => {
    ids = access.sender_ids(state, caller, wanted.after, wanted.limit + 1)
    SenderPage {
      senders: ids.first_items(wanted.limit)
        .map(id => sender_view(id, access.sender(state, caller, id))),
      next: if ids.size > wanted.limit { ids[wanted.limit - 1] } else { none },
    }
  })
}

fn show(caller: SignedIn<Text>, request: Request, id: Str) -> SenderView {
  database.read(request, state => sender_view(id, access.sender(state, caller, id)))
}

fn set_calendar(caller: SignedIn<Text>, request: Request, id: Str, calendar: Calendar) -> Response {
  database.write(request, caller, (state, tx) => {
    sender = Sender { ..access.sender_to_change(state, tx, id), calendar }
    state.replace_sender(id, sender)
    http.json_of(200, sender_view(id, sender))
  })
}

// A sender has one key, so this ends the one before. A key outlasts the session that made it, so
// ten minutes after logging in, the technician has to send their password too.
fn replace_key(technician: Staff<Text>, request: Request, id: Str) -> Response {
  api_keys.create(
    request,
    http.caller_of_staff(technician),
    account.password_if_sent(request),
    "uploads",
    database,
    password_grace: 10m,
    (state, tx, key) => {
      if not state.senders.has(id) { fail error.not_found() }
      for other in api_keys.list(tx.members, :team(id)) {
        if other.id != key.id { api_keys.revoke(edit tx, :team(id), other.id) }
      }

      http.json(201, json.object().put("sender", id).finish())
    },
    rights: :team(id),
  )
}
