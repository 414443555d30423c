import ./samples { bookings, gzipped, noise, profile_of, sound_backup, stamped, upload_of }
import ./warning { Ignorable, Kind }

// Nights 1 to 4, Monday to Thursday, all of which have to be believable.
fn week_of(contents: fn(Int) -> List<u8>) -> List<Trusted> {
  var trusted = List<Trusted>()
  for night in 1..=4 {
    upload = upload_of(night, contents(night))
    :believable(day_of_work) = judge(trusted, upload) else panic("night {night} isn't believable")
    trusted.push(Trusted { upload, day_of_work })
  }

  trusted
}

const friday = 5
const sunday = 7

fn after_week(night: Int, contents: [u8], ignored: [Ignorable] = []) -> Verdict {
  judge(week_of(sound_backup), upload_of(night, contents), ignored)
}

fn kinds(verdict: Verdict) -> List<Kind> {
  if verdict is :suspicious(warnings) { warnings.map(it => it.kind) } else { [] }
}

test "a day's work is believable, and is learned from only if the salon was open" {
  expect after_week(friday, sound_backup(friday)) is :believable(some(_))
  expect after_week(sunday, sound_backup(friday)) == :believable(none)
}

test "a first upload is believable unless it's empty" {
  expect judge([], upload_of(1, "x")) == :believable(none)
  expect kinds(judge([], upload_of(1, ""))) == [:shrinkage]
}

test "sudden shrinkage is suspicious, even after a closed day" {
  (night, whole) = (each(friday, sunday), sound_backup(4))
  least = (whole.size * 7).ceil_div(10)
  expect after_week(night, whole[..least]) is :believable(_)
  :suspicious([found]) = after_week(night, whole[..least - 1]) else panic("not one warning")
  expect found.kind is :shrinkage and found.measured == least - 1 and found.limit == least
  expect kinds(after_week(night, "")) == [:shrinkage, :low_variety, :few_shared]
}

test "wholesale change is suspicious, even after a closed day" {
  (night, size) = (each(friday, sunday), sound_backup(friday).size)
  expect kinds(after_week(night, noise(size))) == [:high_variety, :few_shared]
  expect kinds(after_week(night, List.filled(size, u8(0)))) == [:low_variety, :few_shared]
  expect kinds(after_week(night, bookings(35, seed: 2))) == [:few_shared]
}

test "a frozen, restamped or stale file is suspicious only after an open day" {
  contents =
    each(sound_backup(4), stamped(7, bookings(34)), stamped(9, bookings(34)), sound_backup(2))
  expect kinds(after_week(friday, contents)) == [:sameness]
  expect after_week(sunday, contents) is :unchanged
}

test "a retry in the same night isn't suspicious, but a clock that's set back is no excuse" {
  expect judge(week_of(sound_backup), upload_of(4, sound_backup(4), minutes_late: 180))
    is :unchanged
  expect kinds(after_week(2, sound_backup(4))) == [:sameness]
}

test "wholesale change is normal for a compressed backup, and freezing still isn't" {
  trusted = week_of(night => stamped(night, noise(30_000, u64(night))))
  expect judge(trusted, upload_of(friday, noise(29_000, 5))) is :believable(_)
  expect kinds(judge(trusted, upload_of(friday, stamped(5, noise(30_000, 4))))) == [:sameness]
}

test "an archive that was stored without being unpacked is known when it comes again" {
  contents = each(sound_backup(1), noise(30_000))
  file = gzipped(1, contents)
  trusted = [Trusted { upload: upload_of(1, file) }]
  [on_friday, on_sunday] = [friday, sunday].map(night => {
    judge(trusted, Upload { ..upload_of(night, file), profile: profile_of(contents) })
  }) else panic("two nights were judged")

  expect kinds(on_friday).has(:sameness) and on_sunday is :unchanged
}

fn damaged(night: Int, file: [u8]) -> Upload {
  Upload { ..upload_of(night, file), is_damaged: true }
}

test "damage is the first warning, on any day, and the others follow as they would have" {
  (night, trusted) = (each(4, friday, sunday), week_of(sound_backup))
  file = each(sound_backup(friday), sound_backup(2), noise(100), stamped(9, bookings(34)))
  others = kinds(judge(trusted, upload_of(night, file)))
  expect kinds(judge(trusted, damaged(night, file))) == [Kind.damaged] + others
}

test "a damaged archive that's normal is still judged by its own bytes" {
  trusted = [Trusted { upload: damaged(1, sound_backup(1)) }]
  expect judge(trusted, damaged(friday, sound_backup(2))) is :believable(_)
  expect kinds(judge(trusted, damaged(friday, stamped(5, bookings(31))))) == [:sameness]
  expect judge(trusted, damaged(sunday, stamped(7, bookings(31)))) is :unchanged
}

test "only a closed day excuses a damaged archive that an earlier release trusted" {
  trusted = [Trusted { upload: upload_of(1, sound_backup(1)) }]
  expect judge(trusted, damaged(sunday, sound_backup(1))) is :unchanged
  expect kinds(judge(trusted, damaged(friday, sound_backup(1)))) == [:damaged, :sameness]
  expect kinds(judge(trusted, damaged(1, sound_backup(1)))) == [:damaged]
}

test "a wasted file that an earlier release trusted is still unchanged after a closed day" {
  trusted = [
    Trusted { upload: upload_of(1, bookings(30)) },
    Trusted { upload: upload_of(2, bookings(10)) },
  ]
  expect judge(trusted, upload_of(sunday, bookings(10))) is :unchanged
  expect kinds(judge(trusted, upload_of(friday, bookings(11)))) == [:shrinkage]
}

test "each kind of wholesale change is ignored by itself" {
  (night, size) = (each(friday, sunday), sound_backup(friday).size)
  (encrypted, zeros) = (noise(size), List.filled(size, u8(0)))
  expect kinds(after_week(night, encrypted, [:high_variety])) == [:few_shared]
  expect kinds(after_week(night, encrypted, [:low_variety, :few_shared])) == [:high_variety]
  expect kinds(after_week(night, zeros, [:high_variety, :few_shared])) == [:low_variety]
  expect after_week(night, zeros, [:low_variety, :few_shared]) is :believable(_)
}

test "a halved file draws an ignored shrinkage only if it has no other warning" {
  expect kinds(after_week(friday, noise(5_000), [:shrinkage])) == [:high_variety, :few_shared]
  expect kinds(after_week(friday, noise(5_000), Ignorable.all)) == [:shrinkage]
}

test "ignoring shrinkage doesn't get a frozen file believed after a closed day" {
  // The usual size is still the old one, so the smaller files go on crossing its limit.
  var trusted = week_of(sound_backup)
  for (night, days) in [(5, 20), (6, 21)] {
    upload = upload_of(night, stamped(night, bookings(days)))
    :believable(day_of_work) = judge(trusted, upload, [:shrinkage]) else panic("it isn't believed")
    trusted.push(Trusted { upload, day_of_work })
  }

  stale = upload_of(sunday, stamped(7, bookings(20)))
  expect kinds(judge(trusted, stale)) == [:shrinkage]
  expect judge(trusted, stale, [:shrinkage]) is :unchanged
  expect judge(trusted, stale, Ignorable.all) is :unchanged

  // A longer date isn't an exact repeat, so only the sameness limit catches this one.
  restamped = upload_of(14, stamped(14, bookings(21)))
  expect kinds(judge(trusted, restamped)) == [:shrinkage]
  expect judge(trusted, restamped, [:shrinkage]) is :unchanged
  expect judge(trusted, restamped, [:shrinkage, :sameness]) == :believable(none)
}
