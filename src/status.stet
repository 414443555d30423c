// How a sender is doing at a given time. None of this is stored, so a new calendar changes it at
// once, and it has no say in any verdict.
import time { Date }
import ./state { Sender }

// The nights that have ended, follow an open day, and are later than the last believable backup's.
pub fn missed_nights(sender: Sender, now: Moment) -> Int {
  spec calendar = sender.calendar
  spec tonight = calendar.day_before(now).date
  claim if sender.history.trusted.last() is some(believed) {
    result == calendar.open_days_between(believed.upload.day.date, tonight)
  } else if sender.added_at is some(added_at) {
    result == calendar.open_days_between(calendar.day_before(added_at).date, tonight)
  } else {
    result == 0
  }

  sender.calendar.open_days_between(counted_from(sender, now), sender.calendar.day_before(now).date)
}

fn counted_from(sender: Sender, now: Moment) -> Date {
  if sender.history.last_believable() is some(latest) { return latest.night() }
  sender.calendar.day_before(sender.added_at else now).date
}
