// The routes that set senders up.
import error
import json { Json }
import server/http { Created, Reply, Request, Response, Staff }
import server/private_rows { Private }
import server/verbs { Verbs }
import ./state { database, Sender, SenderName }

pub fn add_routes(edit router: http.Router<Text>) { router.write("POST /senders", create) }

// `owner` is the name that the owner logs in with.
data NewSender is Json { owner: Text, name: SenderName }
data SenderView is Json { id: Text, name: Text }

fn create(technician: Staff<Text>, request: Request, new: NewSender) -> Response {
  database.write(request, technician, (state, tx) => {
    owner = error.check_field("owner", tx.members.by_name(new.owner), "isn't a member's name")
    id = tx.new_id()
    state.senders.insert(id, Private(owner.id, Sender { name: new.name }))
    Created(SenderView { id, name: new.name }).respond()
  })
}
