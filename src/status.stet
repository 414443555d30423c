// How a sender is doing at a given time. None of this is stored, so a new calendar changes it at
// once, and it has no say in any verdict.
import time { Date }
import ./state { Sender }
import ./warning { Warning }

pub type Status = no_backup_yet | ok | overdue | suspicious

pub fn Status.needs_attention(self) -> Bool { self is :overdue | :suspicious }

pub fn of(sender: Sender, now: Moment) -> Status {
  if not sender.history.open_warnings().is_empty() {
    :suspicious
  } else if missed_warning(sender, now) is not none {
    :overdue
  } else if sender.history.last_believable() is none {
    :no_backup_yet
  } else {
    :ok
  }
}

// Those of its newest suspicious upload, if they're still open, and then any about missed nights.
pub fn warnings(sender: Sender, now: Moment) -> List<Warning> {
  spec of_upload = sender.history.open_warnings()
  spec missed = missed_nights(sender, now)
  claim if missed > sender.calendar.max_missed_nights {
    result.last() is some(last)
      and last.kind == :missed
      and last.measured == missed
      and last.limit == sender.calendar.max_missed_nights
      and result[..result.size - 1] == of_upload
  } else {
    result == of_upload
  }

  var all = sender.history.open_warnings()
  if missed_warning(sender, now) is some(it) { all.push(it) }
  all
}

fn missed_warning(sender: Sender, now: Moment) -> Warning? {
  Warning.if_crossed(:missed, missed_nights(sender, now), sender.calendar.max_missed_nights)
}

// The nights that have ended, follow an open day, and are later than the last believable backup's.
pub fn missed_nights(sender: Sender, now: Moment) -> Int {
  spec calendar = sender.calendar
  spec tonight = calendar.day_before(now).date
  claim if sender.history.trusted.last() is some(believed) {
    result == calendar.open_days_between(believed.upload.day.date, tonight)
  } else if sender.added_at is some(added_at) {
    result == calendar.open_days_between(calendar.day_before(added_at).date, tonight)
  } else {
    result == 0
  }

  sender.calendar.open_days_between(counted_from(sender, now), sender.calendar.day_before(now).date)
}

fn counted_from(sender: Sender, now: Moment) -> Date {
  if sender.history.last_believable() is some(latest) { return latest.night() }
  sender.calendar.day_before(sender.added_at else now).date
}

// Which senders a list is to have.
pub data Filter { after: Text, needs_attention: Bool, now: Moment }

pub fn Filter.keeps(self, id: Str, sender: Sender) -> Bool {
  claim result
    == (id > @after and (not @needs_attention or of(sender, @now) is :overdue | :suspicious))

  id > @after and (not @needs_attention or of(sender, @now).needs_attention())
}
