// Who may see and change which sender. Handlers look inside rows only through these functions.
import error
import server/api_keys
import server/http { SignedIn }
import server/members
import server/private_rows { Private }
import server/saved_state { Tx }
import ./state { Sender, State, technician_role }
import ./status { Filter }

// Returns none if this user may not see this sender. It's private, so that nobody can make up a
// user.
fn read_sender(user_id: Str, role: Int, stored: Private<Sender>) -> read Sender? {
  claim (result is not none) == (user_id == stored.owner or role >= technician_role)

  stored.read(private_rows.read_as(if role >= technician_role { stored.owner } else { user_id }))
}

// A route's `Staff` is tested before its change begins, where a proof of `State.rules` can't see
// it.
pub fn permit_technician(tx: Tx) {
  claim succeeds == (tx.role >= technician_role)

  if tx.role < technician_role { fail error.forbidden() }
}

// Someone else's sender gets 404, as if it didn't exist.
pub fn sender(state: State, caller: SignedIn<Text>, id: Str) -> Sender {
  claim succeeds
    == (state.senders.row(id) is some(row)
      and (row.owner == caller.id or caller.role >= technician_role))
  claim if succeeds { identical(state.sender_at(id), some(result)) }

  stored = error.found(state.senders.get(id))
  error.found(read_sender(caller.id, caller.role, stored))
}

// The same, for whoever a change is made for, which is who `State.rules` is about.
pub fn sender_to_change(state: State, tx: Tx, id: Str) -> Sender {
  stored = error.found(state.senders.get(id))
  error.found(read_sender(tx.user_id, tx.role, stored))
}

// The ids of the senders that the caller may see and the filter keeps, oldest first.
pub fn sender_ids(state: State, caller: SignedIn<Text>, filter: Filter, limit: Size) -> List<Text> {
  if caller.role < technician_role {
    // A proof can't follow `after`. Only a technician adds senders, so an owner has few.
    return own_sender_ids(state, caller, filter).first_items(limit)
  }

  var ids = List<Text>()
  for row in state.senders.all().after(filter.after) {
    if ids.size == limit { break }
    if is_listed(state, caller, filter, row.key()) { ids.push(row.key()) }
  }

  ids
}

pub fn own_sender_ids(state: State, caller: SignedIn<Text>, filter: Filter) -> List<Text> {
  claim every id: Text {
    result.has(id)
      == (state.senders.row(id)?.owner == caller.id
        and state.sender_at(id) is some(found)
        and filter.keeps(id, found))
  }

  claim result.strictly_sorted((a, b) => a < b)

  ids = state.senders.all_with_key(it => it.owner, caller.id).keys()
  ids.filter(id => is_listed(state, caller, filter, id))
}

// This doesn't copy the sender, which may have 80 uploads.
fn is_listed(state: State, caller: SignedIn<Text>, filter: Filter, id: Str) -> Bool {
  state.senders.read(id, row => {
    read_sender(caller.id, caller.role, row) is some(found) and filter.keeps(id, found)
  }) == true
}

// The sender that an upload key belongs to.
pub fn sender_id_of_key(all: members.Members, key: SignedIn<Text>) -> Text {
  api_keys.team_of(all, key) else fail error.new(401, code: "key_revoked")
}

// Returns the sender with its id, so that it's saved where it was read.
pub fn sender_of_key(state: State, tx: Tx, key: SignedIn<Text>) -> (Text, Sender) {
  claim if succeeds {
    api_keys.team_of(tx.members, key) == result.0
      and identical(state.sender_at(result.0), some(result.1))
  }

  id = sender_id_of_key(tx.members, key)
  stored = state.senders.get(id) else panic("a key has a sender")
  (id, stored.read(private_rows.read_as(stored.owner)) else panic("a row's owner can read it"))
}

// For work that the service does by itself, with no caller. package.stet says which modules may.
pub fn read_for_service<T>(stored: Private<T>) -> read T {
  stored.read(private_rows.read_as(stored.owner)) else panic("a row's owner can read it")
}
