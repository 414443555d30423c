// Learns a sender's limits. It's given only trusted backups, so nothing else can move them.
import json { Json }
import ./backup { Trusted }

// Two weeks of nights, so that one odd day doesn't move a median.
const backups_learned_from = 14

const min_size_percent = 70
const variety_tolerance = 12  // about one bit in each byte

// A compressed or encrypted file shares next to nothing with the one before, and what it does share
// is chance.
const least_telling_share = 20

// A quiet day may do as little as a quarter of the usual work.
const quiet_day_divisor = 4

// This many changed groups are more than one time stamp explains, however busy the usual day is.
// Without this ceiling, quiet days would be flagged and not learned from, so the limit would climb.
const surely_changed = 10

// The defaults are all that's expected of a sender about which nothing is known yet.
pub data Limits {
  min_size: Int = 1,
  min_variety: Int = 0,
  max_variety: Int = 100,
  min_shared_blocks: Int = 0,
  min_changed_groups: Int = 1,
  max_damaged: Int = 0,
  max_empty_files: Int? = none,
}

pub Limits is Json { writes_null = true }

// `trusted` is in order, oldest first.
pub fn learn(trusted: [Trusted]) -> Limits {
  // Damage is within bounds just while the last believable backup is itself damaged.
  claim result.max_damaged == if trusted.last()?.upload.is_damaged == true { 1 } else { 0 }

  // Empty files are limited to the most in any backup that has a say. One that an earlier release
  // stored has none, since they weren't counted.
  claim every it in since_last_acceptance(trusted) {
    if it.upload.profile.empty_files is some(count) {
      result.max_empty_files is some(most) and count <= most
    }
  }

  claim if result.max_empty_files is some(most) {
    any it in since_last_acceptance(trusted) { it.upload.profile.empty_files == most }
  }

  // The other limits are just those in README.md, so none is stricter or looser than it says.
  claim if trusted.is_empty() { result == Limits {} }
  claim if trusted.last() is some(last) {
    sizes = since_last_acceptance(trusted).last_items(14).map(it => it.upload.profile.size)
    since_last_acceptance(trusted).map(it => it.upload.profile.size).max() is some(largest)
      and result.min_size
        == max((max(median(sizes), last.upload.profile.size) * 70).ceil_div(100), largest / 2 + 1)
  }

  claim if not trusted.is_empty() {
    usual =
      median(since_last_acceptance(trusted).last_items(14).map(it => it.upload.profile.variety))
    result.min_variety == max(usual - 12, 0) and result.max_variety == min(usual + 12, 100)
  }

  spec days = since_last_acceptance(trusted).filter_map(it => it.day_of_work).last_items(14)
  claim if days.is_empty() {
    result.min_shared_blocks == 0 and result.min_changed_groups == 1
  } else {
    share = median(days.map(day => day.shared_blocks))
    result.min_shared_blocks == (if share >= 20 { share / 2 } else { 0 })
      and result.min_changed_groups
        == (median(days.map(day => day.changed_groups)) / 4).clamp(1, 10)
  }

  // What would hurt the owner: limits that shut out a file like all of those that are trusted.
  claim result.min_shared_blocks <= 50 and result.min_changed_groups <= 10
  claim if not trusted.is_empty() {
    any it in trusted { result.min_size <= max(it.upload.profile.size, 1) }
  }

  claim if not trusted.is_empty() {
    any it in trusted {
      result.min_variety <= it.upload.profile.variety <= result.max_variety
    }
  }

  latest = trusted.last() else return Limits {}
  current = since_last_acceptance(trusted)
  recent = current.last_items(backups_learned_from)

  // The median alone would lag behind a growing file, and the latest alone would follow a slide.
  usual_size = max(median(recent.map(it => it.upload.profile.size)), latest.upload.profile.size)

  // The median follows a slide too, if it's slow enough, but the largest stays while it's kept.
  largest_size = current.map(it => it.upload.profile.size).max() else panic("the latest is current")
  usual_variety = median(recent.map(it => it.upload.profile.variety))
  var limits = Limits {
    min_size: max((usual_size * min_size_percent).ceil_div(100), largest_size / 2 + 1),
    min_variety: max(usual_variety - variety_tolerance, 0),
    max_variety: min(usual_variety + variety_tolerance, 100),
    max_damaged: latest.upload.damaged_count(),
    max_empty_files: current.filter_map(it => it.upload.profile.empty_files).max(),
  }

  // These may go further back, since a holiday's backups show no work.
  all_days = current.filter_map(it => it.day_of_work)
  days_of_work = all_days.last_items(backups_learned_from)
  if not days_of_work.is_empty() {
    usual_shared = median(days_of_work.map(day => day.shared_blocks))
    usual_changed = median(days_of_work.map(day => day.changed_groups))
    if usual_shared >= least_telling_share { limits.min_shared_blocks = usual_shared / 2 }
    limits.min_changed_groups = (usual_changed / quiet_day_divisor).clamp(1, surely_changed)
  }

  limits
}

// An accepted change is the new normal, so what came before it no longer counts.
pub fn since_last_acceptance(trusted: [Trusted]) -> [Trusted] {
  claim result.size <= trusted.size and result == trusted[trusted.size - result.size..]
  claim result.size == trusted.size or result.first()?.starts_new_normal() == true
  claim every at in 1..result.size { not result[at].starts_new_normal() }

  start = trusted.find_last_where(it => it.starts_new_normal()) else return trusted
  trusted[start..]
}

// Of two middle values, this returns the lower.
fn median(values: [Int]) -> Int {
  require not values.is_empty()
  claim values.has(result)
  claim 2 * values.count(it => it < result) < values.size
  claim 2 * values.count(it => it > result) <= values.size

  values.sorted()[(values.size - 1) / 2]
}

// Nothing that came before an accepted backup has any say in the limits.
pub proof fn acceptance_starts_afresh(trusted: [Trusted], accepted: Size) {
  require accepted < trusted.size and trusted[accepted].starts_new_normal()
  claim learn(trusted) == learn(trusted[accepted..])
}
