// Decides whether an upload is believable, by comparing it with the trusted backups.
// promises.stet proves what that means for the owner.
import ./backup { Change, Trusted, Upload }
import ./normal { Limits }
import ./warning { Ignorable, Kind, Warning }

part promises

// `unchanged` is a file with nothing new in it, on a night when nothing new was due. That isn't
// suspicious, but a frozen program sends the same, so it isn't a reason for trust either.
pub type Verdict = believable(day_of_work: Change?) | unchanged | suspicious(List<Warning>)

// `trusted` is in order, oldest first. The claims define each verdict, in the four steps of
// README.md's "The verdict", and the code then takes the same steps.
pub fn judge(trusted: [Trusted], upload: Upload, ignored: [Ignorable] = []) -> Verdict {
  spec limits = normal.learn(trusted)
  spec measured = compare(trusted, upload)
  spec was_due = was_work_due(trusted, upload)

  // 1. With no work due, a repeat of the last believable backup is unchanged. Any other unchanged
  // file has nothing new either, and is within every other limit that isn't waived.
  claim if not was_due and trusted.last() is some(last) and upload.repeats(last.upload) {
    result is :unchanged or (upload.is_damaged and not last.upload.is_damaged)
  }

  claim if result is :unchanged { not was_due and crosses(:sameness, limits, upload, measured) }
  claim if result is :unchanged
      and trusted.last() is some(last)
      and not upload.repeats(last.upload) {
    every kind in Kind.all {
      kind is :sameness
        or not crosses(kind, limits, upload, measured)
        or is_waived(kind, ignored, trusted, upload)
    }
  }

  // 2. Each limit that's crossed has its warning, except for sameness when no work was due. An
  // ignored kind is given only if it can't be waived, and the upload has no other warning.
  claim if result is :suspicious(found) {
    every kind in Kind.all {
      found.any(it => it.kind == kind)
        == (crosses(kind, limits, upload, measured)
          and (was_due or kind is not :sameness)
          and not is_waived(kind, ignored, trusted, upload)
          and (not kind.is_among(ignored) or found.all(it => it.kind.is_among(ignored))))
    }
  }

  claim if result is :suspicious(found) {
    not found.is_empty() and every it in found { states(it, limits, upload, measured) }
  }

  // 3. A file that only has nothing new, when none was due, is unchanged with any list.
  spec is_idle = not was_due and every kind in Kind.all {
    crosses(kind, limits, upload, measured) == (kind is :sameness)
  }

  claim if is_idle { result is :unchanged }

  // 4. Any other is believed just if it's within every limit that isn't waived. It shows a day's
  // work just if that was due, and it has changed enough.
  claim (result is :believable(_))
    == (not is_idle and every kind in Kind.all {
      not crosses(kind, limits, upload, measured) or is_waived(kind, ignored, trusted, upload)
    })

  spec shows_work = was_due and not crosses(:sameness, limits, upload, measured)
  claim if result is :believable(day_of_work) {
    day_of_work
      == if shows_work { compare(normal.since_last_acceptance(trusted), upload) } else { none }
  }

  // Step 4 covers this, but the proof that a History trusts no empty file is slow without it.
  claim if result is :believable(_) { upload.profile.size > 0 }

  // 1. With no work due, the last believable backup may come again, whatever the limits now are.
  is_due = is_work_due(trusted, upload)
  if not is_due and trusted.last() is some(latest) and is_unchanged(upload, latest.upload) {
    return :unchanged
  }

  // 2. Each limit that's crossed is a warning, unless it's excused or ignored.
  crossed = limits_crossed(normal.learn(trusted), upload, compare(trusted, upload))
  warnings = crossed.filter(it => is_due or it.kind is not :sameness)
  prove if is_idle { warnings.is_empty() }  // Without this, the proof takes a minute.
  heeded = warnings.filter(it => not it.kind.is_among(ignored))
  if not heeded.is_empty() { return :suspicious(heeded) }

  // An ignored warning stays where nothing else would keep out an empty, halved or repeated file.
  needed = warnings.filter(it => is_past_ignoring(it.kind, trusted, upload))
  if not needed.is_empty() { return :suspicious(needed) }

  prove every kind in Kind.all {
    not crosses(kind, limits, upload, measured)
      or is_waived(kind, ignored, trusted, upload)
      or (kind is :sameness and not was_due)
  }

  // 3. A file with too little change may be a frozen one, so having no warning doesn't get it
  // believed. That takes a technician's ignoring sameness, and even then a list only lets in what
  // would have been suspicious without it.
  is_too_alike = crossed.any(it => it.kind is :sameness)
  is_let_in = ignored.has(:sameness) and not warnings.is_empty()
  if is_too_alike and (not is_let_in or is_past_ignoring(:sameness, trusted, upload)) {
    return :unchanged
  }

  // 4. It's believed. If a frozen file counted as a day's work, it would bring the sameness limit
  // down to its own level. Nothing from before an acceptance may go into the limits either.
  if is_too_alike or not is_due { return :believable(none) }
  :believable(compare(normal.since_last_acceptance(trusted), upload))
}

// A second upload in one night, such as a retry, has no new day's work to show.
fn is_work_due(trusted: [Trusted], upload: Upload) -> Bool {
  not upload.day.is_closed and trusted.last()?.upload.day.date != upload.day.date
}

// A repeat may have new damage at its ends, which is where a zip has its directory. The very same
// file only seems to if an earlier release stored it, and a closed day has to excuse that.
fn is_unchanged(upload: Upload, latest: Upload) -> Bool {
  if upload.is_damaged and not latest.is_damaged {
    upload.day.is_closed and upload.file.sha256 == latest.file.sha256
  } else {
    upload.repeats(latest)
  }
}

// Sameness is measured against the closest backup, and not just the latest, to catch a sender that
// goes round a set of stale files.
fn compare(trusted: [Trusted], upload: Upload) -> Change? {
  claim (result is none) == trusted.is_empty()
  claim if result is some(change) {
    every it in trusted { change.changed_groups <= upload.changed_groups(it.upload) }
  }

  claim if result is some(change) {
    any it in trusted { change.changed_groups == upload.changed_groups(it.upload) }
  }

  claim if trusted.last() is some(last) {
    result?.shared_blocks == upload.profile.shared_blocks(last.upload.profile)
  }

  latest = try trusted.last()
  closest = try trusted.map(it => upload.changed_groups(it.upload)).min()
  Change {
    shared_blocks: upload.profile.shared_blocks(latest.upload.profile),
    changed_groups: closest,
  }
}

fn limits_crossed(limits: Limits, upload: Upload, change: Change?) -> List<Warning> {
  proved require limits.max_damaged >= 0

  // No limit is crossed in silence, and a file that's within them all gets no warning.
  claim every kind in Kind.all {
    result.any(it => it.kind == kind) == crosses(kind, limits, upload, change)
  }

  claim every it in result { states(it, limits, upload, change) }
  claim if crosses(:damaged, limits, upload, change) { result.first()?.kind == :damaged }

  var warnings = List<Warning>()
  check(edit warnings, :damaged, upload.damaged_count(), limits.max_damaged)
  check(edit warnings, :shrinkage, upload.profile.size, limits.min_size)
  check(edit warnings, :low_variety, upload.profile.variety, limits.min_variety)
  check(edit warnings, :high_variety, upload.profile.variety, limits.max_variety)
  if change is some(it) {
    check(edit warnings, :few_shared, it.shared_blocks, limits.min_shared_blocks)
    check(edit warnings, :sameness, it.changed_groups, limits.min_changed_groups)
  }

  if upload.profile.empty_files is some(count) and limits.max_empty_files is some(most) {
    check(edit warnings, :empty_files, count, most)
  }

  warnings
}

fn check(edit warnings: List<Warning>, kind: Kind, measured: Int, limit: Int) {
  if Warning.if_crossed(kind, measured, limit) is some(found) { warnings.push(found) }
}

// Whether the upload is so far past this kind of limit that only an acceptance may get it trusted.
fn is_past_ignoring(kind: Kind, trusted: [Trusted], upload: Upload) -> Bool {
  size = upload.profile.size
  match kind {
    :shrinkage => size == 0
      or normal.since_last_acceptance(trusted).any(it => size <= it.upload.profile.size / 2)
    :sameness => trusted.any(it => upload.repeats(it.upload))
    :low_variety | :high_variety | :few_shared | :empty_files | :damaged | :missed => false
  }
}

// The rest are the claims' own terms. They're apart from the code, so one slip can't change both.
spec fn was_work_due(trusted: [Trusted], upload: Upload) -> Bool {
  not upload.day.is_closed and trusted.last()?.upload.day.date != upload.day.date
}

spec fn states(it: Warning, limits: Limits, upload: Upload, change: Change?) -> Bool {
  match it.kind {
    :damaged => upload.is_damaged and it.measured == 1 and it.limit == limits.max_damaged
    :shrinkage => it.measured == upload.profile.size and it.limit == limits.min_size
    :low_variety => it.measured == upload.profile.variety and it.limit == limits.min_variety
    :high_variety => it.measured == upload.profile.variety and it.limit == limits.max_variety
    :few_shared =>
      change is some(c) and it.measured == c.shared_blocks and it.limit == limits.min_shared_blocks
    :sameness => change is some(c)
      and it.measured == c.changed_groups
      and it.limit == limits.min_changed_groups
    :empty_files => upload.profile.empty_files == it.measured and limits.max_empty_files == it.limit
    :missed => false  // Only a sender has this warning.
  }
}

spec fn crosses(kind: Kind, limits: Limits, upload: Upload, change: Change?) -> Bool {
  match kind {
    :damaged => upload.damaged_count() > limits.max_damaged
    :shrinkage => upload.profile.size < limits.min_size
    :low_variety => upload.profile.variety < limits.min_variety
    :high_variety => upload.profile.variety > limits.max_variety
    :few_shared => change is some(it) and it.shared_blocks < limits.min_shared_blocks
    :sameness => change is some(it) and it.changed_groups < limits.min_changed_groups
    :empty_files => upload.profile.empty_files is some(count)
      and limits.max_empty_files is some(most)
      and count > most
    :missed => false
  }
}

// Whether the upload may cross this kind of limit and still be trusted.
spec fn is_waived(kind: Kind, ignored: [Ignorable], trusted: [Trusted], upload: Upload) -> Bool {
  match kind {
    :shrinkage => ignored.has(:shrinkage)
      and upload.profile.size > 0
      and every it in normal.since_last_acceptance(trusted) {
        upload.profile.size * 2 > it.upload.profile.size
      }
    :low_variety => ignored.has(:low_variety)
    :high_variety => ignored.has(:high_variety)
    :few_shared => ignored.has(:few_shared)
    :sameness => ignored.has(:sameness) and every it in trusted { not upload.repeats(it.upload) }
    :empty_files => ignored.has(:empty_files)
    :damaged | :missed => false
  }
}
