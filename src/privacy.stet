// Proves that what a customer is told doesn't depend on anyone else's senders or backups. Nothing
// calls this code. A new route that reads a sender needs a function here too.
import error
import server/http { SignedIn }
import server/private_rows { Private }
import server/saved_state { Tx }
import ./access
import ./calendar { Calendar }
import ./senders { Wanted }
import ./state { Sender, State, technician_role }
import ./uploads
import ./warning { Ignorable }

// Any sender at all, with any backups, to be saved under this id.
pub data Secret { id: Text, row: Private<Sender> }

fn Secret.is_hidden_from(self, state: State, user_id: Str, role: Int) -> Bool {
  role < technician_role and @row.owner != user_id and state.senders.get(@id)?.owner != user_id
}

type Outcome<T> = replied(T) | refused(error.Error)

inline fn outcome<T: Owned>(reply: fn() -> T fails error.Error) -> Outcome<T> {
  :replied(reply() catch refusal { return :refused(refusal) })
}

// Whether a read has the same reply or refusal before and after the secret is saved.
inline fn keeps_secret<T: Owned>(
  edit state: State,
  caller: SignedIn<Text>,
  secret: Secret,
  reply: fn(State) -> T fails error.Error,
) -> ProofOnly<Bool> {
  if not secret.is_hidden_from(state, caller.id, caller.role) { return proof_only(true) }
  before = outcome(() => reply(state))
  state.senders.put(secret.id, secret.row)
  after = outcome(() => reply(state))
  proof_only(identical(before, after))
}

pub fn page_keeps_secret(
  edit state: State,
  caller: SignedIn<Text>,
  secret: Secret,
  wanted: Wanted,
  now: Moment,
) -> ProofOnly<Bool> fails nothing {
  claim result

  // The caller has the same senders both times, in the same order, and a page shows only those.
  if not secret.is_hidden_from(state, caller.id, caller.role) { return proof_only(true) }
  before = outcome(() => senders.page_for(state, caller, wanted, now))
  own_before = access.own_sender_ids(state, caller, wanted.filter(now))
  state.senders.put(secret.id, secret.row)
  own_after = access.own_sender_ids(state, caller, wanted.filter(now))
  proof same_members_sorted(own_before, own_after, (a, b) => a < b)
  after = outcome(() => senders.page_for(state, caller, wanted, now))
  prove if before is :replied(a) and after is :replied(b) {
    every at in 0..a.senders.size { identical(a.senders[at], b.senders[at]) }
  }

  proof_only(identical(before, after))
}

pub fn sender_keeps_secret(
  edit state: State,
  caller: SignedIn<Text>,
  secret: Secret,
  id: Str,
  now: Moment,
) -> ProofOnly<Bool> fails nothing {
  claim result

  keeps_secret(edit state, caller, secret, it => senders.view_for(it, caller, id, now))
}

pub fn upload_list_keeps_secret(
  edit state: State,
  caller: SignedIn<Text>,
  secret: Secret,
  id: Str,
) -> ProofOnly<Bool> fails nothing {
  claim result

  keeps_secret(edit state, caller, secret, it => uploads.views_for(it, caller, id))
}

pub fn download_keeps_secret(
  edit state: State,
  caller: SignedIn<Text>,
  secret: Secret,
  id: Str,
  upload_id: Str,
) -> ProofOnly<Bool> fails nothing {
  claim result

  keeps_secret(edit state, caller, secret, it => uploads.find_for(it, caller, id, upload_id))
}

pub fn calendar_change_keeps_secret(
  edit state: State,
  tx: Tx,
  secret: Secret,
  id: Str,
  calendar: Calendar,
) -> ProofOnly<Bool> fails nothing {
  claim result

  if not secret.is_hidden_from(state, tx.user_id, tx.role) { return proof_only(true) }
  var without = copy state
  state.senders.put(secret.id, secret.row)

  // allow(lost-edit): only the reply is wanted
  before = outcome(() => senders.change_calendar(edit without, tx, id, calendar))
  after = outcome(() => senders.change_calendar(edit state, tx, id, calendar))
  proof_only(identical(before, after))
}

pub fn ignored_change_keeps_secret(
  edit state: State,
  tx: Tx,
  secret: Secret,
  id: Str,
  kinds: [Ignorable],
) -> ProofOnly<Bool> fails nothing {
  claim result

  if not secret.is_hidden_from(state, tx.user_id, tx.role) { return proof_only(true) }
  var without = copy state
  state.senders.put(secret.id, secret.row)

  // allow(lost-edit): only the reply is wanted
  before = outcome(() => senders.change_ignored(edit without, tx, id, kinds))
  after = outcome(() => senders.change_ignored(edit state, tx, id, kinds))
  proof_only(identical(before, after))
}
