// Who may see and change which sender. Handlers look inside rows only through these functions.
import error
import server/http { SignedIn }
import server/private_rows { Private }
import ./state { Sender, State, technician_role }

// Returns none if the caller may not see this sender.
pub fn read_sender(caller: SignedIn<Text>, stored: Private<Sender>) -> read Sender? {
  claim if result is not none { caller.id == stored.owner or caller.role >= technician_role }

  stored.read(private_rows.read_as(if is_technician(caller) { stored.owner } else { caller.id }))
}

fn is_technician(caller: SignedIn<Text>) -> Bool { caller.role >= technician_role }

// Someone else's sender gets 404, as if it didn't exist.
pub fn sender(state: State, caller: SignedIn<Text>, id: Str) -> Sender {
  stored = error.found(state.senders.get(id))
  error.found(read_sender(caller, stored))
}

// The ids of the senders that the caller may see, oldest first, beginning after `last_seen`.
pub fn sender_ids(state: State, caller: SignedIn<Text>, last_seen: Str, limit: Size) -> List<Text> {
  if is_technician(caller) {
    return state.senders.all().after(last_seen).limit(limit).keys()
  }

  state.senders.all_with_key(it => it.owner, caller.id).after(last_seen).limit(limit).keys()
}
