// When a sender's business is closed, and which day's work a night's upload should hold.
import json { Json }
import time { Date }
import tzdata

pub type Weekday = monday | tuesday | wednesday | thursday | friday | saturday | sunday

pub type ZoneName = Text
  where tzdata.load(it) is not none, "isn't a time zone, such as Europe/Paris"

pub type Weekdays = List<Weekday> where it.size <= 7
pub type Dates = List<Date> where it.size <= 2_000

pub data Calendar { time_zone: ZoneName, closed_weekdays: Weekdays = [], closed_dates: Dates = [] }
pub Calendar is Json

pub data BusinessDay { date: Date, is_closed: Bool }

pub fn Calendar.is_closed(self, date: Date) -> Bool {
  claim if @closed_dates.has(date) { result }

  @closed_dates.has(date) or @closed_weekdays.has(Weekday.all[date.weekday() - 1])
}

// The day that an upload at this moment follows. A nightly job may run before or after midnight, so
// a night lasts from one noon to the next.
pub fn Calendar.day_before(self, arrival: Moment) -> BusinessDay {
  zone = tzdata.load(@time_zone) else panic("a ZoneName names a zone")
  local = zone.to_local(arrival)
  date = local.date.plus_days(if local.time.hour < 12 { -1 } else { 0 })
    else panic("the clock is past the first day of the year 0")
  BusinessDay { date, is_closed: @is_closed(date) }
}
