// Who may see and change which sender. Handlers look inside rows only through these functions.
import error
import server/api_keys
import server/http { SignedIn }
import server/members
import server/private_rows { Private }
import server/saved_state { Tx }
import ./state { Sender, State, technician_role }

// Returns none if the caller may not see this sender.
pub fn read_sender(caller: SignedIn<Text>, stored: Private<Sender>) -> read Sender? {
  claim if result is not none { caller.id == stored.owner or caller.role >= technician_role }

  stored.read(private_rows.read_as(if is_technician(caller) { stored.owner } else { caller.id }))
}

fn is_technician(caller: SignedIn<Text>) -> Bool { caller.role >= technician_role }

// A route's `Staff` is tested before its change begins, where a proof of `State.rules` can't see
// it.
pub fn permit_technician(tx: Tx) {
  claim succeeds == (tx.role >= technician_role)

  if tx.role < technician_role { fail error.forbidden() }
}

// Someone else's sender gets 404, as if it didn't exist.
pub fn sender(state: State, caller: SignedIn<Text>, id: Str) -> Sender {
  stored = error.found(state.senders.get(id))
  error.found(read_sender(caller, stored))
}

// The ids of the senders that the caller may see, oldest first, beginning after `last_seen`.
pub fn sender_ids(state: State, caller: SignedIn<Text>, last_seen: Str, limit: Size) -> List<Text> {
  if is_technician(caller) {
    return state.senders.all().after(last_seen).limit(limit).keys()
  }

  state.senders.all_with_key(it => it.owner, caller.id).after(last_seen).limit(limit).keys()
}

// The sender that an upload key belongs to.
pub fn sender_id_of_key(all: members.Members, key: SignedIn<Text>) -> Text {
  api_keys.team_of(all, key) else fail error.new(401, code: "key_revoked")
}

// Returns the sender with its id, so that it's saved where it was read.
pub fn sender_of_key(state: State, tx: Tx, key: SignedIn<Text>) -> (Text, Sender) {
  id = sender_id_of_key(tx.members, key)
  stored = state.senders.get(id) else panic("a key has a sender")
  (id, stored.read(private_rows.read_as(stored.owner)) else panic("a row's owner can read it"))
}
