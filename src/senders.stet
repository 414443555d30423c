// The routes that set senders up, and show how they are doing.
import error
import json { Json }
import server/account
import server/api_keys
import server/http { Created, Reply, Request, Response, SignedIn, Staff }
import server/members
import server/private_rows { Private }
import server/saved_state { Tx }
import server/verbs { Verbs }
import ./access
import ./calendar { Calendar }
import ./state { database, Sender, SenderName, State, technician_role }
import ./status { Filter }
import ./views { SenderView, sender_view }
import ./warning { Ignorable }

pub fn add_routes(edit router: http.Router<Text>) {
  router.write("POST /senders", create)
  router.read("GET /senders", list)
  router.read("GET /senders/:id", show)
  router.write("PUT /senders/:id/calendar", set_calendar)
  router.write("PUT /senders/:id/ignored_warnings", set_ignored)
  router.with(members.slow, group => group.write("POST /senders/:id/key", replace_key))
}

// `owner` is the name that the owner logs in with.
data NewSender is Json { owner: Text, name: SenderName, calendar: Calendar }

fn create(technician: Staff<Text>, request: Request, new: NewSender) -> Response {
  database.write(request, technician, (state, tx) => {
    access.permit_technician(tx)
    owner = error.check_field("owner", tx.members.by_name(new.owner), "isn't a member's name")
    id = tx.new_id()
    sender = Sender { name: new.name, calendar: new.calendar, added_at: tx.now }
    state.senders.insert(id, Private(owner.id, sender))
    Created(sender_view(id, sender, tx.now)).respond()
  })
}

pub type PageSize = Int where 1 <= it <= 200

// A Bool would also take words such as "on".
pub type TrueOrFalse = Text where it == "true" or it == "false", "must be true or false"

pub data Wanted is http.Query {
  after: Text = "",
  limit: PageSize = 50,
  needs_attention: TrueOrFalse = "false",
}

pub fn Wanted.filter(self, now: Moment) -> Filter {
  claim result.needs_attention == (@needs_attention != "false")
  claim result.after == @after and result.now == now

  Filter { after: @after, needs_attention: @needs_attention == "true", now }
}

// `next` is the `after` that gets the following page.
pub data SenderPage { senders: List<SenderView>, next: Text? }
SenderPage is Json { writes_null = true }

// privacy.stet proves that `page_for`, `view_for`, `change_calendar` and `change_ignored` give
// nothing away, so keep logic out of their handlers.
fn list(caller: SignedIn<Text>, request: Request, wanted: Wanted) -> SenderPage {
  now = Clock.now()
  database.read(request, state => page_for(state, caller, wanted, now))
}

pub fn page_for(state: State, caller: SignedIn<Text>, wanted: Wanted, now: Moment) -> SenderPage {
  // An owner gets the next of their own senders that they asked for, with none left out.
  spec due = access.own_sender_ids(state, caller, wanted.filter(now))
  claim if caller.role < technician_role {
    succeeds
      and result.senders.size == min(due.size, wanted.limit)
      and result.next == (if due.size > wanted.limit { due.get(wanted.limit - 1) } else { none })
      and every at, shown in result.senders {
        state.sender_at(due[at]) is some(sender)
          and identical(shown, sender_view(due[at], sender, now))
      }
  }

  ids = access.sender_ids(state, caller, wanted.filter(now), wanted.limit + 1)
  SenderPage {
    senders: ids.first_items(wanted.limit).map(id => view_for(state, caller, id, now)),
    next: if ids.size > wanted.limit { ids[wanted.limit - 1] } else { none },
  }
}

fn show(caller: SignedIn<Text>, request: Request, id: Str) -> SenderView {
  now = Clock.now()
  database.read(request, state => view_for(state, caller, id, now))
}

pub fn view_for(state: State, caller: SignedIn<Text>, id: Str, now: Moment) -> SenderView {
  sender_view(id, access.sender(state, caller, id), now)
}

fn set_calendar(caller: SignedIn<Text>, request: Request, id: Str, calendar: Calendar) -> Response {
  database.write(request, caller, (state, tx) => {
    http.json_of(200, change_calendar(edit state, tx, id, calendar))
  })
}

pub fn change_calendar(edit state: State, tx: Tx, id: Str, calendar: Calendar) -> SenderView {
  // A closed day excuses nothing unless it's saved. Nothing else changes, so no warning is lifted.
  claim succeeds
    == ((old state).senders.row(id) is some(row)
      and (row.owner == tx.user_id or tx.role >= technician_role))
  claim if succeeds {
    (old state).sender_at(id) is some(was)
      and state.sender_at(id) == Sender { ..was, calendar }
      and state.senders.differs_only_at((old state).senders, id)
  }

  sender = Sender { ..access.sender_to_change(state, tx, id), calendar }
  state.replace_sender(id, sender)
  sender_view(id, sender, tx.now)
}

data Ignored is Json { kinds: List<Ignorable> }

fn set_ignored(technician: Staff<Text>, request: Request, id: Str, ignored: Ignored) -> Response {
  database.write(request, technician, (state, tx) => {
    http.json_of(200, change_ignored(edit state, tx, id, ignored.kinds))
  })
}

pub fn change_ignored(edit state: State, tx: Tx, id: Str, kinds: [Ignorable]) -> SenderView {
  // Nothing but the list changes, so no earlier verdict or warning does.
  claim succeeds == (tx.role >= technician_role and (old state).senders.row(id) is not none)
  claim if succeeds {
    (old state).sender_at(id) is some(was)
      and state.sender_at(id) == Sender { ..was, ignored_warnings: in_order(kinds) }
      and state.senders.differs_only_at((old state).senders, id)
  }

  access.permit_technician(tx)
  sender = Sender { ..access.sender_to_change(state, tx, id), ignored_warnings: in_order(kinds) }
  state.replace_sender(id, sender)
  sender_view(id, sender, tx.now)
}

fn in_order(kinds: [Ignorable]) -> List<Ignorable> {
  claim every kind: Ignorable { result.has(kind) == kinds.has(kind) }
  claim result.strictly_sorted((a, b) => Int(a) < Int(b))

  Ignorable.all.filter(kind => kinds.has(kind))
}

// A sender has one key, so this ends the one before. A key outlasts the session that made it, so
// ten minutes after logging in, the technician has to send their password too.
fn replace_key(technician: Staff<Text>, request: Request, id: Str) -> Response {
  api_keys.create(
    request,
    http.caller_of_staff(technician),
    account.password_if_sent(request),
    "uploads",
    database,
    password_grace: 10m,
    (state, tx, key) => {
      if not state.senders.has(id) { fail error.not_found() }
      for other in api_keys.list(tx.members, :team(id)) {
        if other.id != key.id { api_keys.revoke(edit tx, :team(id), other.id) }
      }

      http.json(201, json.object().put("sender", id).finish())
    },
    rights: :team(id),
  )
}
