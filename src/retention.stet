// Decides which trusted backups stay when a believable upload is stored. Each list is in order,
// oldest first.
import time { Date }
import ./backup { Change, Trusted, Upload }
import ./normal { since_last_acceptance }

const newest_kept = 30
const nights_kept = 35

pub fn after_adding(trusted: [Trusted], upload: Upload, day_of_work: Change?) -> List<Trusted> {
  spec added = Trusted { upload, day_of_work }
  spec places = places_kept(trusted + [added], 0, trusted.size + 1)

  claim result.last() is some(latest) and latest.is_same_as(added)

  // Just those that are due to stay do, in the same order.
  claim result.size == places.size
  claim every at, place in places { result[at].is_same_as((trusted + [added])[place]) }

  // Removing an accepted backup gives no older one a say again, and takes it from no later one.
  spec start = trusted.size - since_last_acceptance(trusted).size
  claim since_last_acceptance(result).size == places.count(place => place >= start)

  all = trusted + [Trusted { upload, day_of_work }]
  normal_start = all.size - since_last_acceptance(all).size
  prove all == trusted + [added] and normal_start == start
  proof places_split(all, start)

  outdated = kept_between(all, 0, normal_start)
  var current = kept_between(all, normal_start, all.size)
  if not outdated.is_empty() { current[0].is_first_since_acceptance = true }

  spec late = places_kept(all, start, all.size)
  prove every at in 1..current.size { not current[at].starts_new_normal() }
  prove every at, place in late { current[at].is_same_as(all[place]) }
  outdated + current
}

fn kept_between(all: [Trusted], from: Size, to: Size) -> List<Trusted> {
  require from <= to <= all.size
  claim result == places_kept(all, from, to).map(at => all[at])

  var kept = List<Trusted>()
  for at in from..to {
    if stays(all, at) { kept.push(all[at]) }
  }

  kept
}

spec fn places_kept(all: [Trusted], from: Int, to: Int) -> List<Int> {
  require 0 <= from and to <= all.size

  range_list(from, to).filter(at => stays(all, at))
}

proof fn places_split(all: [Trusted], start: Int) {
  require 0 <= start < all.size <= Size.max_items()

  spec (early, late) = (places_kept(all, 0, start), places_kept(all, start, all.size))
  claim places_kept(all, 0, all.size) == early + late
  claim late.last() == all.size - 1
  claim (early + late).count(place => place >= start) == late.size
  claim every at in 1..late.size { late[at] > start }

  prove range_list(0, all.size) == range_list(0, start) + range_list(start, all.size)
  prove every place in early { 0 <= place < start }
  prove every place in late { start <= place < all.size }
}

fn stays(all: [Trusted], at: Size) -> Bool {
  require at < all.size

  // This is the rule in README.md.
  claim result
    == (all.size - at <= 30
      or (is_first_of_night(all, at) and nights_after(all, all[at].night()) + 1 <= 35))

  at >= all.size - newest_kept
    or (is_first_of_night(all, at) and nights_after(all, all[at].night()) < nights_kept)
}

fn is_first_of_night(all: [Trusted], at: Size) -> Bool {
  require at < all.size
  claim result == every earlier in 0..at { all[earlier].night() != all[at].night() }

  all[..at].all(it => it.night() != all[at].night())
}

// Nights go by date, since a clock or a time zone may be set back.
fn nights_after(all: [Trusted], night: Date) -> Int {
  claim result == firsts_after(all, all.size, night).size

  var nights = 0
  for at, it in all {
    if it.night() > night and is_first_of_night(all, at) { nights += 1 }
  }

  nights
}

spec fn firsts_after(all: [Trusted], to: Int, night: Date) -> List<Int> {
  require to <= all.size

  range_list(0, to).filter(at => all[at].night() > night and is_first_of_night(all, at))
}

// What would hurt the owner: one of the 34 latest other nights left with no backup. What this
// requires is still so afterward, so it holds however many uploads come in the same night.
pub proof fn earlier_night_keeps_a_backup(
  trusted: [Trusted],
  upload: Upload,
  day_of_work: Change?,
  night: Date,
  later: [Date],
) {
  require later.size <= 33 and trusted.size < Size.max_items()
  require trusted.any(it => it.night() == night)
  require lists_nights_after(later + [upload.day.date], trusted, night)

  spec after = after_adding(trusted, upload, day_of_work)
  claim after.any(it => it.night() == night)
  claim lists_nights_after(later + [upload.day.date], after, night)

  spec all = trusted + [Trusted { upload, day_of_work }]
  spec places = places_kept(all, 0, all.size)
  few_nights_after(all, night, later + [upload.day.date])
  first = all.find_where(it => it.night() == night) else return
  prove range_list(0, all.size)[first] == first
  prove range_list(0, all.size).has(first)
  at = places.find(first) else return
  prove after[at].night() == night
}

proof fn few_nights_after(all: [Trusted], night: Date, dates: [Date]) {
  require lists_nights_after(dates, all, night)
  claim nights_after(all, night) <= dates.size

  pigeonhole(firsts_after(all, all.size, night), at => all[at].night(), dates)
}

spec fn lists_nights_after(dates: [Date], all: [Trusted], night: Date) -> Bool {
  every it in all { it.night() <= night or dates.has(it.night()) }
}
