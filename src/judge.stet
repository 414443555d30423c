// Decides whether an upload is believable, by comparing it with the trusted backups.
import ./backup { Change, Trusted, Upload }
import ./normal { Limits }
import ./warning { Ignorable, Kind, Warning }

// `unchanged` is a file with nothing new in it, on a night when nothing new was due. That isn't
// suspicious, but a frozen program sends the same, so it isn't a reason for trust either.
pub type Verdict = believable(day_of_work: Change?) | unchanged | suspicious(List<Warning>)

// `trusted` is in order, oldest first.
pub fn judge(trusted: [Trusted], upload: Upload, ignored: [Ignorable] = []) -> Verdict {
  // An unchanged file after a closed day isn't suspicious, whatever the limits have become. One
  // that has become damaged has changed, even if that's only at its ends.
  claim if upload.day.is_closed and trusted.last() is some(last) and upload.repeats(last.upload) {
    if upload.file.sha256 == last.upload.file.sha256
        or not upload.is_damaged
        or last.upload.is_damaged {
      result is :unchanged
    }
  }

  // Otherwise a damaged archive is warned of first, unless the last believable backup is damaged.
  claim if upload.is_damaged and trusted.last()?.upload.is_damaged != true {
    (upload.day.is_closed and trusted.last()?.upload.file.sha256 == upload.file.sha256)
      or (result is :suspicious(found) and found.first()?.kind == :damaged)
  }

  // A file that's already trusted is suspicious when it comes again after another open day.
  claim if not upload.day.is_closed and trusted.last()?.upload.day.date != upload.day.date {
    if trusted.any(it => upload.repeats(it.upload)) { result is :suspicious(_) }
  }

  // A suspicious upload has a warning, and each is about this file and the limits that were
  // learned.
  claim if result is :suspicious(found) {
    not found.is_empty() and every it in found {
      states(it, normal.learn(trusted), upload, compare(trusted, upload))
    }
  }

  // What would hurt the owner, whatever is ignored: trust in an empty file, or one they already
  // have.
  claim if result is :believable(_) {
    upload.profile.size > 0 and every it in trusted { not upload.repeats(it.upload) }
  }

  // Or in one that has come down to half of any backup since the last acceptance, however slowly.
  claim if result is :believable(_) {
    every it in normal.since_last_acceptance(trusted) {
      upload.profile.size * 2 > it.upload.profile.size
    }
  }

  // Or trust in one that doesn't open, in place of one that does.
  claim if result is :believable(_) and upload.is_damaged {
    trusted.last() is some(last) and last.upload.is_damaged
  }

  // Or, unless that's ignored, in one with more empty files than any of them that were counted.
  claim if result is :believable(_) and not ignored.has(:empty_files) {
    current = normal.since_last_acceptance(trusted)
    current.all(it => it.upload.profile.empty_files is none)
      or if upload.profile.empty_files is some(count) {
        any it in current {
          it.upload.profile.empty_files is some(allowed) and count <= allowed
        }
      }
  }

  // A steep drop is trusted only where shrinkage is ignored.
  claim if result is :believable(_) and trusted.last() is some(last) {
    upload.profile.size * 100 >= last.upload.profile.size * 70 or ignored.has(:shrinkage)
  }

  spec limits = normal.learn(trusted)
  spec measured = compare(trusted, upload)
  spec was_work_due =
    not upload.day.is_closed and trusted.last()?.upload.day.date != upload.day.date

  // A file is believed just if it's within every limit that isn't waived, so nothing else can keep
  // a sound one out. But one that only has nothing new, when none was due, is unchanged with any
  // list.
  spec is_idle = not was_work_due and every kind in Kind.all {
    crosses(kind, limits, upload, measured) == (kind is :sameness)
  }

  claim if is_idle { result is :unchanged }
  claim (result is :believable(_))
    == (not is_idle and every kind in Kind.all {
      not crosses(kind, limits, upload, measured) or is_waived(kind, ignored, trusted, upload)
    })

  // Each limit that's crossed has its warning. Sameness is excused when no work was due. An ignored
  // kind is given only if it can't be waived, and the upload has no warning that isn't ignored.
  claim if result is :suspicious(found) {
    every kind in Kind.all {
      found.any(it => it.kind == kind)
        == (crosses(kind, limits, upload, measured)
          and (was_work_due or kind is not :sameness)
          and not is_waived(kind, ignored, trusted, upload)
          and (not kind.is_among(ignored) or found.all(it => it.kind.is_among(ignored))))
    }
  }

  // What passes without a warning and without trust has nothing new, on a night when none was due.
  claim if result is :unchanged {
    not was_work_due and crosses(:sameness, limits, upload, measured)
  }

  claim if result is :unchanged
      and trusted.last() is some(last)
      and not upload.repeats(last.upload) {
    every kind in Kind.all {
      kind is :sameness
        or not crosses(kind, limits, upload, measured)
        or is_waived(kind, ignored, trusted, upload)
    }
  }

  // What would hurt the owner, whatever is ignored: a frozen file that teaches that next to no
  // change is a day's work.
  claim if result is :believable(some(work)) {
    work.changed_groups >= limits.min_changed_groups and every it in trusted {
      upload.changed_groups(it.upload) >= limits.min_changed_groups
    }
  }

  // A day's work is learned just from an open day's first backup that has changed enough, and is
  // what really changed from the backups that have a say in the limits.
  spec shows_work = was_work_due and not crosses(:sameness, limits, upload, measured)
  claim if result is :believable(day_of_work) {
    day_of_work
      == if shows_work { compare(normal.since_last_acceptance(trusted), upload) } else { none }
  }

  is_change_due = is_after_work(trusted, upload)
  if not is_change_due and trusted.last() is some(latest) and is_unchanged(upload, latest.upload) {
    return :unchanged
  }

  crossed = limits_crossed(normal.learn(trusted), upload, compare(trusted, upload))
  warnings = crossed.filter(it => is_change_due or it.kind is not :sameness)
  if warnings.is_empty() and not crossed.is_empty() { return :unchanged }

  heeded = warnings.filter(it => not it.kind.is_among(ignored))
  if not heeded.is_empty() { return :suspicious(heeded) }

  // An ignored warning stays where nothing else would keep out an empty, halved or repeated file.
  needed = warnings.filter(it => is_past_ignoring(it.kind, trusted, upload))
  if not needed.is_empty() { return :suspicious(needed) }

  // Nor does ignoring another kind get a frozen file believed on a night when no work was due.
  is_too_alike = crossed.any(it => it.kind is :sameness)
  if is_too_alike and (not ignored.has(:sameness) or is_past_ignoring(:sameness, trusted, upload)) {
    return :unchanged
  }

  // A frozen file that's let in would otherwise bring the sameness limit down to its own level.
  if is_too_alike or not is_change_due { return :believable(none) }

  // This goes into the limits, so it isn't measured against anything from before an acceptance.
  :believable(compare(normal.since_last_acceptance(trusted), upload))
}

// Whether the upload is so far past this kind of limit that only an acceptance may get it trusted.
fn is_past_ignoring(kind: Kind, trusted: [Trusted], upload: Upload) -> Bool {
  size = upload.profile.size
  match kind {
    :shrinkage => size == 0
      or normal.since_last_acceptance(trusted).any(it => size <= it.upload.profile.size / 2)
    :sameness => trusted.any(it => upload.repeats(it.upload))
    :low_variety | :high_variety | :few_shared | :empty_files | :damaged | :missed => false
  }
}

// A second upload in one night, such as a retry, has no new day's work to show.
fn is_after_work(trusted: [Trusted], upload: Upload) -> Bool {
  not upload.day.is_closed and trusted.last()?.upload.day.date != upload.day.date
}

// A repeat may have new damage at its ends, which is where a zip has its directory. The very same
// file only seems to if an earlier release stored it, and a closed day has to excuse that.
fn is_unchanged(upload: Upload, latest: Upload) -> Bool {
  if upload.is_damaged and not latest.is_damaged {
    upload.day.is_closed and upload.file.sha256 == latest.file.sha256
  } else {
    upload.repeats(latest)
  }
}

// Sameness is measured against the closest backup, and not just the latest, to catch a sender that
// goes round a set of stale files.
fn compare(trusted: [Trusted], upload: Upload) -> Change? {
  claim (result is none) == trusted.is_empty()
  claim if result is some(change) {
    every it in trusted { change.changed_groups <= upload.changed_groups(it.upload) }
  }

  claim if result is some(change) {
    any it in trusted { change.changed_groups == upload.changed_groups(it.upload) }
  }

  claim if trusted.last() is some(last) {
    result?.shared_blocks == upload.profile.shared_blocks(last.upload.profile)
  }

  latest = try trusted.last()
  closest = try trusted.map(it => upload.changed_groups(it.upload)).min()
  Change {
    shared_blocks: upload.profile.shared_blocks(latest.upload.profile),
    changed_groups: closest,
  }
}

fn limits_crossed(limits: Limits, upload: Upload, change: Change?) -> List<Warning> {
  proved require limits.max_damaged >= 0

  // No limit is crossed in silence, and a file that's within them all gets no warning.
  claim result.is_empty()
    == (upload.damaged_count() <= limits.max_damaged
      and upload.profile.size >= limits.min_size
      and limits.min_variety <= upload.profile.variety <= limits.max_variety
      and not crosses(:empty_files, limits, upload, change)
      and if change is some(it) {
        it.shared_blocks >= limits.min_shared_blocks
          and it.changed_groups >= limits.min_changed_groups
      })

  claim every kind in Kind.all {
    result.any(it => it.kind == kind) == crosses(kind, limits, upload, change)
  }

  claim every it in result { states(it, limits, upload, change) }
  claim if crosses(:damaged, limits, upload, change) { result.first()?.kind == :damaged }

  var warnings = List<Warning>()
  check(edit warnings, :damaged, upload.damaged_count(), limits.max_damaged)
  check(edit warnings, :shrinkage, upload.profile.size, limits.min_size)
  check(edit warnings, :low_variety, upload.profile.variety, limits.min_variety)
  check(edit warnings, :high_variety, upload.profile.variety, limits.max_variety)
  if change is some(it) {
    check(edit warnings, :few_shared, it.shared_blocks, limits.min_shared_blocks)
    check(edit warnings, :sameness, it.changed_groups, limits.min_changed_groups)
  }

  if upload.profile.empty_files is some(count) and limits.max_empty_files is some(most) {
    check(edit warnings, :empty_files, count, most)
  }

  warnings
}

fn check(edit warnings: List<Warning>, kind: Kind, measured: Int, limit: Int) {
  if Warning.if_crossed(kind, measured, limit) is some(found) { warnings.push(found) }
}

spec fn states(it: Warning, limits: Limits, upload: Upload, change: Change?) -> Bool {
  match it.kind {
    :damaged => upload.is_damaged and it.measured == 1 and it.limit == limits.max_damaged
    :shrinkage => it.measured == upload.profile.size and it.limit == limits.min_size
    :low_variety => it.measured == upload.profile.variety and it.limit == limits.min_variety
    :high_variety => it.measured == upload.profile.variety and it.limit == limits.max_variety
    :few_shared =>
      change is some(c) and it.measured == c.shared_blocks and it.limit == limits.min_shared_blocks
    :sameness => change is some(c)
      and it.measured == c.changed_groups
      and it.limit == limits.min_changed_groups
    :empty_files => upload.profile.empty_files == it.measured and limits.max_empty_files == it.limit
    :missed => false  // Only a sender has this warning.
  }
}

spec fn crosses(kind: Kind, limits: Limits, upload: Upload, change: Change?) -> Bool {
  match kind {
    :damaged => upload.damaged_count() > limits.max_damaged
    :shrinkage => upload.profile.size < limits.min_size
    :low_variety => upload.profile.variety < limits.min_variety
    :high_variety => upload.profile.variety > limits.max_variety
    :few_shared => change is some(it) and it.shared_blocks < limits.min_shared_blocks
    :sameness => change is some(it) and it.changed_groups < limits.min_changed_groups
    :empty_files => upload.profile.empty_files is some(count)
      and limits.max_empty_files is some(most)
      and count > most
    :missed => false
  }
}

// Whether the upload may cross this kind of limit and still be trusted.
spec fn is_waived(kind: Kind, ignored: [Ignorable], trusted: [Trusted], upload: Upload) -> Bool {
  match kind {
    :shrinkage => ignored.has(:shrinkage)
      and upload.profile.size > 0
      and every it in normal.since_last_acceptance(trusted) {
        upload.profile.size * 2 > it.upload.profile.size
      }
    :low_variety => ignored.has(:low_variety)
    :high_variety => ignored.has(:high_variety)
    :few_shared => ignored.has(:few_shared)
    :sameness => ignored.has(:sameness) and every it in trusted { not upload.repeats(it.upload) }
    :empty_files => ignored.has(:empty_files)
    :damaged | :missed => false
  }
}

// However the limits were learned, a file that's like the trusted backups but has new work in it
// is believed.
pub proof fn sound_upload_is_believed(trusted: [Trusted], upload: Upload, ignored: [Ignorable]) {
  require not upload.is_damaged and upload.profile.size > 0
  require every it in trusted {
    upload.profile.size * 100 >= it.upload.profile.size * 70
      and (upload.profile.variety - it.upload.profile.variety).abs() <= 12
      and upload.changed_groups(it.upload) >= 10
      and if upload.profile.empty_files is some(count)
          and it.upload.profile.empty_files is some(had) {
            count <= had
          }
  }

  require if trusted.last() is some(last) {
    upload.profile.shared_blocks(last.upload.profile) >= 50
  }

  claim judge(trusted, upload, ignored) is :believable(_)

  // The usual variety is that of one of these.
  spec recent = normal.since_last_acceptance(trusted).last_items(14)
  prove every it in recent {
    (upload.profile.variety - it.upload.profile.variety).abs() <= 12
  }

  spec limits = normal.learn(trusted)
  prove limits.min_variety <= upload.profile.variety <= limits.max_variety
}

// What's learned from an upload doesn't depend on anything from before the last acceptance. But one
// that's too like such a backup is below the sameness limit, and so is never a day's work.
pub proof fn learning_starts_afresh(
  trusted: [Trusted],
  other: [Trusted],
  upload: Upload,
  ignored: [Ignorable],
) {
  require normal.since_last_acceptance(trusted) == normal.since_last_acceptance(other)
  claim if judge(trusted, upload, ignored) is :believable(learned)
      and judge(other, upload, ignored) is :believable(other_learned) {
    learned == other_learned
      or (learned is none and is_let_in_as_same(trusted, upload, ignored))
      or (other_learned is none and is_let_in_as_same(other, upload, ignored))
  }
}

spec fn is_let_in_as_same(trusted: [Trusted], upload: Upload, ignored: [Ignorable]) -> Bool {
  ignored.has(:sameness)
    and crosses(:sameness, normal.learn(trusted), upload, compare(trusted, upload))
}

// A kind of warning that isn't ignored is given just as it is when none is. A list takes warnings
// away and does nothing else, so it changes no verdict that wasn't suspicious.
pub proof fn other_warnings_stay(trusted: [Trusted], upload: Upload, ignored: [Ignorable]) {
  spec (plain, verdict) = (judge(trusted, upload, []), judge(trusted, upload, ignored))
  claim if plain is :suspicious(warnings) {
    others = warnings.filter(it => not it.kind.is_among(ignored))
    if others.is_empty() {
      if verdict is :suspicious(found) {
        every it in found { it.kind.is_among(ignored) }
      }
    } else {
      verdict is :suspicious(found) and found == others
    }
  } else {
    verdict == plain
  }
}
