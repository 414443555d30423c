// When a sender's business is closed, and which day's work a night's upload should hold.
import json { Json }
import time { Date }
import tzdata

pub type Weekday = monday | tuesday | wednesday | thursday | friday | saturday | sunday

pub type ZoneName = Text
  where tzdata.load(it) is not none, "isn't a time zone, such as Europe/Paris"

pub type Weekdays = List<Weekday> where it.size <= 7
pub type Dates = List<Date> where it.size <= 2_000
pub type AllowedNights = Int where 0 <= it <= 31

pub data Calendar {
  time_zone: ZoneName,
  closed_weekdays: Weekdays = [],
  closed_dates: Dates = [],
  max_missed_nights: AllowedNights = 0,
}

pub Calendar is Json

pub data BusinessDay { date: Date, is_closed: Bool }

pub fn Calendar.is_closed(self, date: Date) -> Bool {
  claim result
    == (@closed_dates.has(date) or any weekday in @closed_weekdays { falls_on(date, weekday) })

  @closed_dates.has(date) or @closed_weekdays.has(weekday_of(date))
}

// How many open days come after `start` and before `end`.
pub fn Calendar.open_days_between(self, start: Date, end: Date) -> Int {
  claim result == start.through(end).count(day => start < day < end and not @is_closed(day))

  // A sender may be silent for years, and have 2,000 dates.
  closed_dates = Set.of(@closed_dates.filter(day => start < day < end))
  start.through(end).count(day => {
    start < day < end and not closed_dates.has(day) and not @closed_weekdays.has(weekday_of(day))
  })
}

fn weekday_of(date: Date) -> Weekday { Weekday.all[date.weekday() - 1] }

// Day 0 is January 1, 1970, which was a Thursday.
spec fn falls_on(date: Date, weekday: Weekday) -> Bool {
  date.day_number().floor_mod(7) == match weekday {
    :thursday => 0
    :friday => 1
    :saturday => 2
    :sunday => 3
    :monday => 4
    :tuesday => 5
    :wednesday => 6
  }
}

// The day that an upload at this moment follows. A nightly job may run before or after midnight, so
// a night lasts from one noon to the next.
pub fn Calendar.day_before(self, arrival: Moment) -> BusinessDay {
  claim result.is_closed == @is_closed(result.date)

  // On the salon's own clock, it arrived from noon on that day, and before noon on the next.
  claim if tzdata.load(@time_zone) is some(salon) {
    wall_clock = salon.to_local(arrival)
    hours_since_day_began =
      (wall_clock.date.day_number() - result.date.day_number()) * 24 + wall_clock.time.hour
    12 <= hours_since_day_began < 36
  }

  zone = tzdata.load(@time_zone) else panic("a ZoneName names a zone")
  local = zone.to_local(arrival)
  date = local.date.plus_days(if local.time.hour < 12 { -1 } else { 0 })
    else panic("the clock is past the first day of the year 0")
  BusinessDay { date, is_closed: @is_closed(date) }
}
