// The stored data, and the rules that every change to it follows.
import server/private_rows { Private }
import server/saved_state { Tx }
import server/store
import ./alerts
import ./backup { Trusted }
import ./calendar { Calendar }
import ./history { History }
import ./judge { judge }
import ./outbox { Outbox }
import ./retention
import ./warning { Ignorable }

pub const technician_role = 1

pub type SenderName = Text where 1 <= it.char_count() <= 200

// A program that uploads backups, such as one salon's appointment book.
// An earlier release didn't record `added_at`.
pub data Sender {
  name: SenderName,
  calendar: Calendar,
  history: History = History.new(),
  added_at: Moment? = none,
  ignored_warnings: List<Ignorable> = [],
}

pub data SenderIndexes { pub owner: store.Index<Text> }

SenderIndexes is store.Indexes<Text, Private<Sender>> {
  fn add_keys(edit self, _id: Text, stored: Private<Sender>) { @owner.add(stored.owner) }
}

// A row's owner is the member whose backups these are. Other modules look inside a row only through
// access.stet. In this one, `rules` does so for itself, and `sender_at` for the claims.
pub type State {
  pub senders: store.Table<Text, Private<Sender>, store.InMemory, SenderIndexes> = store.Table(),
  pub outboxes: store.Table<Text, Private<Outbox>> = store.Table(),  // by the sender's id
}

pub State is store.Tables

pub spec fn State.sender_at(self, id: Str) -> Sender? {
  stored = try @senders.row(id)
  stored.read(private_rows.read_as(stored.owner))
}

// Saves a sender that was read through access.stet and then edited.
pub fn State.replace_sender(edit self, id: Str, take sender: Sender) {
  claim @senders.differs_only_at((old self).senders, id)
  claim @senders.row(id)?.owner == (old self).senders.row(id)?.owner
  claim identical(@sender_at(id), some(old sender))

  stored = @senders.get(id) else panic("the sender was read in this change")
  @senders.put(id, Private(stored.owner, sender))
}

pub const database = saved_state.Database<State>.new()

pub State is saved_state.Stored {
  keeps_members = true
  keeps_files = true
  keeps_jobs = true

  fn add_to_change(before: State, edit after: State, edit tx: Tx) {
    alerts.report_edits(before, edit after, edit tx)
  }

  // This runs after every change, whichever route made it. If a rule is broken, nothing is saved.
  fn rules(before: State, after: State, edit tx: Tx) {
    State { senders, outboxes: _ } = after  // A new table won't compile until it's listed here.

    stays_with_owner = senders.all_changes(before.senders, (_, old_row, new_row) => {
      old_row is none or new_row?.owner == old_row?.owner
    })

    kept_stays_with_owner =
      tx.keeps_rule("a sender is never removed or given to another owner", stays_with_owner)
    proved require kept_stays_with_owner

    added_by_technician = senders.size() <= before.senders.size() or tx.role >= technician_role
    kept_added_by_technician = tx.keeps_rule("only a technician adds a sender", added_by_technician)
    proved require kept_added_by_technician

    // A key that could close every day would never be warned of a frozen file.
    settings_stay = all_sender_changes(before, after, (owner, was, now) => {
      earlier = was else return true
      tx.user_id == owner
        or tx.role >= technician_role
        or (now.name == earlier.name and now.calendar == earlier.calendar)
    })

    kept_settings_stay = tx.keeps_rule(
      "only its owner or a technician changes a sender's name or calendar",
      settings_stay,
    )
    proved require kept_settings_stay

    ignored_stay = all_sender_changes(before, after, (_, was, now) => {
      tx.role >= technician_role or now.ignored_warnings == ignored_by(was)
    })

    kept_ignored_stay =
      tx.keeps_rule("only a technician changes what a sender ignores", ignored_stay)
    proved require kept_ignored_stay

    // History's own claims say what its methods do. These also stop a route that replaces a whole
    // history, or that accepts an upload for the wrong caller.
    trusted_stay = all_sender_changes(before, after, (_, was, now) => {
      may_follow(trusted_of(was), now.history.trusted, tx.role)
    })

    kept_trusted_stay = tx.keeps_rule(
      "a trusted backup leaves only to make room, and only a technician accepts one",
      trusted_stay,
    )
    proved require kept_trusted_stay

    trust_is_earned = all_sender_changes(before, after, (_, was, now) => {
      is_trust_earned(trusted_of(was), now.history.trusted, ignored_by(was))
    })

    kept_trust_is_earned =
      tx.keeps_rule("an upload is trusted only if it's believable or accepted", trust_is_earned)
    proved require kept_trust_is_earned
  }
}

// `rule` is given the owner of each sender that was added or edited, and that sender before and
// after. This opens anyone's row, so it's only for the rules.
inline fn all_sender_changes(
  before: State,
  after: State,
  rule: fn(Str, read Sender?, Sender) -> Bool,
) -> Bool {
  after.senders.all_changes(before.senders, (_, old_row, new_row) => {
    later = new_row else return false
    reader = private_rows.read_as(later.owner)
    now = later.read(reader) else return false
    earlier = old_row else return rule(later.owner, none, now)
    rule(later.owner, earlier.read(reader) else return false, now)
  })
}

fn trusted_of(sender: read Sender?) -> [Trusted] {
  if sender is some(it) { it.history.trusted } else { [] }
}

fn ignored_by(sender: read Sender?) -> [Ignorable] {
  if sender is some(it) { it.ignored_warnings } else { [] }
}

// Whether one change, by someone in this role, may turn one list of trusted backups into the other.
fn may_follow(before: [Trusted], after: [Trusted], role: Int) -> Bool {
  if after == before { return true }
  added = after.last() else return false
  if added.acceptance is none {
    after == retention.after_adding(before, added.upload, added.day_of_work)
  } else {
    role >= technician_role and after[..after.size - 1] == before
  }
}

fn is_trust_earned(before: [Trusted], after: [Trusted], ignored: [Ignorable]) -> Bool {
  if after == before { return true }
  added = after.last() else return true
  added.acceptance is not none
    or judge(before, added.upload, ignored) == :believable(added.day_of_work)
}
