// The routes that set senders up, and show how they are doing.
import error
import json { Json }
import server/http { Created, Reply, Request, Response, SignedIn, Staff }
import server/private_rows { Private }
import server/verbs { Verbs }
import ./access
import ./calendar { Calendar }
import ./state { database, Sender, SenderName }

pub fn add_routes(edit router: http.Router<Text>) {
  router.write("POST /senders", create)
  router.read("GET /senders", list)
  router.read("GET /senders/:id", show)
  router.write("PUT /senders/:id/calendar", set_calendar)
}

data SenderView is Json { id: Text, name: Text, calendar: Calendar }

fn view(id: Str, sender: Sender) -> SenderView {
  SenderView { id, name: sender.name, calendar: sender.calendar }
}

// `owner` is the name that the owner logs in with.
data NewSender is Json { owner: Text, name: SenderName, calendar: Calendar }

fn create(technician: Staff<Text>, request: Request, new: NewSender) -> Response {
  database.write(request, technician, (state, tx) => {
    owner = error.check_field("owner", tx.members.by_name(new.owner), "isn't a member's name")
    (id, sender) = (tx.new_id(), Sender { name: new.name, calendar: new.calendar })
    state.senders.insert(id, Private(owner.id, sender))
    Created(view(id, sender)).respond()
  })
}

type PageSize = Int where 1 <= it <= 200
data Wanted is http.Query { after: Text = "", limit: PageSize = 50 }

// `next` is the `after` that gets the following page.
data SenderPage { senders: List<SenderView>, next: Text? }
SenderPage is Json { writes_null = true }

fn list(caller: SignedIn<Text>, request: Request, wanted: Wanted) -> SenderPage {
  database.read(request, state => {
    ids = access.sender_ids(state, caller, wanted.after, wanted.limit + 1)
    SenderPage {
      senders: ids.first_items(wanted.limit).map(id => view(id, access.sender(state, caller, id))),
      next: if ids.size > wanted.limit { ids[wanted.limit - 1] } else { none },
    }
  })
}

fn show(caller: SignedIn<Text>, request: Request, id: Str) -> SenderView {
  database.read(request, state => view(id, access.sender(state, caller, id)))
}

fn set_calendar(caller: SignedIn<Text>, request: Request, id: Str, calendar: Calendar) -> Response {
  database.write(request, caller, (state, _) => {
    sender = Sender { ..access.sender(state, caller, id), calendar }
    state.replace_sender(id, sender)
    http.json_of(200, view(id, sender))
  })
}
