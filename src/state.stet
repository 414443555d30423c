// The stored data, and the rules that every change to it follows.
import server/private_rows { Private }
import server/saved_state { Tx }
import server/store
import ./calendar { Calendar }
import ./history { History }

pub const technician_role = 1

pub type SenderName = Text where 1 <= it.char_count() <= 200

// A program that uploads backups, such as one salon's appointment book.
pub data Sender { name: SenderName, calendar: Calendar, history: History = History.new() }

pub data SenderIndexes { pub owner: store.Index<Text> }

SenderIndexes is store.Indexes<Text, Private<Sender>> {
  fn add_keys(edit self, _id: Text, stored: Private<Sender>) { @owner.add(stored.owner) }
}

// A row's owner is the member whose backups these are. Only access.stet can look inside one.
pub type State {
  pub senders: store.Table<Text, Private<Sender>, store.InMemory, SenderIndexes> = store.Table(),
}

pub State is store.Tables

// Saves a sender that was read through access.stet and then edited.
pub fn State.replace_sender(edit self, id: Str, take sender: Sender) {
  stored = @senders.get(id) else panic("the sender was read in this change")
  @senders.put(id, Private(stored.owner, sender))
}

pub const database = saved_state.Database<State>.new()

pub State is saved_state.Stored {
  keeps_members = true
  keeps_files = true

  // This runs after every change, whichever route made it. If a rule is broken, nothing is saved.
  fn rules(before: State, after: State, edit tx: Tx) {
    State { senders } = after  // A new table won't compile until it's listed here.

    stays_with_owner = senders.all_changes(before.senders, (_, old_row, new_row) => {
      old_row is none or new_row?.owner == old_row?.owner
    })

    tx.guard_rule("a sender is never removed or given to another owner", stays_with_owner)

    added_by_technician = senders.size() <= before.senders.size() or tx.role >= technician_role
    tx.guard_rule("only a technician adds a sender", added_by_technician)
  }
}
