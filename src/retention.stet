// Decides which trusted backups stay when a believable upload is stored. Each list is in order,
// oldest first.
import time { Date }
import ./backup { Change, Trusted, Upload }
import ./normal { since_last_acceptance }

const newest_kept = 30
const nights_kept = 35

pub fn after_adding(trusted: [Trusted], upload: Upload, day_of_work: Change?) -> List<Trusted> {
  spec added = Trusted { upload, day_of_work }
  spec places = places_kept(trusted + [added], 0, trusted.size + 1)

  claim result.last() is some(latest) and latest.is_same_as(added)

  // Just those that are due to stay do, in the same order.
  claim result.size == places.size
  claim every at, place in places { result[at].is_same_as((trusted + [added])[place]) }

  // Removing an accepted backup gives no older one a say again, and takes it from no later one.
  spec start = trusted.size - since_last_acceptance(trusted).size
  claim since_last_acceptance(result).size == places.count(place => place >= start)

  all = trusted + [Trusted { upload, day_of_work }]
  normal_start = all.size - since_last_acceptance(all).size
  prove all == trusted + [added]
  prove normal_start == start
  spec early = places_kept(all, 0, start)
  spec late = places_kept(all, start, all.size)
  prove range_list(0, all.size) == range_list(0, start) + range_list(start, all.size)
  prove places == early + late
  prove late.last() == trusted.size
  prove every place in early { 0 <= place < start }
  prove every place in late { start <= place < all.size }
  prove places.count(place => place >= start) == late.size
  prove every at in 1..late.size { late[at] > start }
  outdated = kept_between(all, 0, normal_start)
  var current = kept_between(all, normal_start, all.size)
  if not outdated.is_empty() { current[0].is_first_since_acceptance = true }
  prove every at in 1..current.size { not current[at].starts_new_normal() }
  prove every at, place in late { current[at].is_same_as(all[place]) }
  outdated + current
}

fn kept_between(all: [Trusted], from: Size, to: Size) -> List<Trusted> {
  require from <= to <= all.size
  claim result == places_kept(all, from, to).map(at => all[at])

  var kept = List<Trusted>()
  for at in from..to {
    if stays(all, at) { kept.push(all[at]) }
  }

  kept
}

spec fn places_kept(all: [Trusted], from: Int, to: Int) -> List<Int> {
  require 0 <= from and to <= all.size

  range_list(from, to).filter(at => stays(all, at))
}

fn stays(all: [Trusted], at: Size) -> Bool {
  require at < all.size

  night = all[at].night()
  is_first_of_night = all[..at].all(it => it.night() != night)
  at >= all.size - newest_kept or (is_first_of_night and nights_after(all, night) < nights_kept)
}

// Nights go by date, since a clock or a time zone may be set back.
fn nights_after(all: [Trusted], night: Date) -> Int {
  Set.of(all.map(it => it.night()).filter(it => it > night)).size
}
