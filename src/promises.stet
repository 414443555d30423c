// What the owner can count on, of every verdict that `judge` gives. These are worded from the
// owner's side, and not from its steps. They come in the order of the rules in NOTES.md, with the
// promises that a sound upload is believed and that an acceptance starts afresh at the end.
part of judge

// An unchanged file after a closed day isn't suspicious, whatever the limits have become. One that
// has become damaged has changed, even if that's only at its ends.
pub proof fn closed_day_excuses_a_repeat(trusted: [Trusted], upload: Upload, ignored: [Ignorable]) {
  claim if upload.day.is_closed and trusted.last() is some(last) and upload.repeats(last.upload) {
    if upload.file.sha256 == last.upload.file.sha256
        or not upload.is_damaged
        or last.upload.is_damaged {
      judge(trusted, upload, ignored) is :unchanged
    }
  }
}

pub proof fn shrunken_file_is_kept_out(trusted: [Trusted], upload: Upload, ignored: [Ignorable]) {
  spec is_believed = judge(trusted, upload, ignored) is :believable(_)

  // Whatever is ignored, it's never empty, nor down to half of any backup since the last
  // acceptance, however slowly.
  claim if is_believed { upload.profile.size > 0 }
  claim if is_believed {
    every it in normal.since_last_acceptance(trusted) {
      upload.profile.size * 2 > it.upload.profile.size
    }
  }

  // A steep drop is trusted only where shrinkage is ignored.
  claim if is_believed and trusted.last() is some(last) {
    upload.profile.size * 100 >= last.upload.profile.size * 70 or ignored.has(:shrinkage)
  }
}

// Whatever is ignored, a file that the owner already has isn't believed again. It's suspicious when
// work was due.
pub proof fn repeat_is_kept_out(trusted: [Trusted], upload: Upload, ignored: [Ignorable]) {
  spec verdict = judge(trusted, upload, ignored)
  claim if verdict is :believable(_) {
    every it in trusted { not upload.repeats(it.upload) }
  }

  claim if was_work_due(trusted, upload) and trusted.any(it => upload.repeats(it.upload)) {
    verdict is :suspicious(_)
  }
}

// An archive that doesn't open never takes the place of one that does. Its first warning says so,
// unless it's the very same file after a closed day.
pub proof fn damage_is_kept_out(trusted: [Trusted], upload: Upload, ignored: [Ignorable]) {
  spec verdict = judge(trusted, upload, ignored)
  claim if verdict is :believable(_) and upload.is_damaged {
    trusted.last() is some(last) and last.upload.is_damaged
  }

  claim if upload.is_damaged and trusted.last()?.upload.is_damaged != true {
    (upload.day.is_closed and trusted.last()?.upload.file.sha256 == upload.file.sha256)
      or (verdict is :suspicious(found) and found.first()?.kind == :damaged)
  }
}

// Unless that's ignored, an archive isn't believed if it has more empty files than any trusted one
// in which they were counted.
pub proof fn emptied_file_is_kept_out(trusted: [Trusted], upload: Upload, ignored: [Ignorable]) {
  claim if judge(trusted, upload, ignored) is :believable(_) and not ignored.has(:empty_files) {
    current = normal.since_last_acceptance(trusted)
    current.all(it => it.upload.profile.empty_files is none)
      or if upload.profile.empty_files is some(count) {
        any it in current {
          it.upload.profile.empty_files is some(allowed) and count <= allowed
        }
      }
  }
}

// Whatever is ignored, a frozen file never teaches that next to no change is a day's work.
pub proof fn frozen_file_shows_no_work(trusted: [Trusted], upload: Upload, ignored: [Ignorable]) {
  spec least = normal.learn(trusted).min_changed_groups
  claim if judge(trusted, upload, ignored) is :believable(some(work)) {
    work.changed_groups >= least
      and every it in trusted { upload.changed_groups(it.upload) >= least }
  }
}

// A kind of warning that isn't ignored is given just as it is when none is. A list takes warnings
// away and does nothing else, so it changes no verdict that wasn't suspicious.
pub proof fn other_warnings_stay(trusted: [Trusted], upload: Upload, ignored: [Ignorable]) {
  spec (plain, verdict) = (judge(trusted, upload, []), judge(trusted, upload, ignored))
  claim if plain is :suspicious(warnings) {
    others = warnings.filter(it => not it.kind.is_among(ignored))
    if others.is_empty() {
      if verdict is :suspicious(found) {
        every it in found { it.kind.is_among(ignored) }
      }
    } else {
      verdict is :suspicious(found) and found == others
    }
  } else {
    verdict == plain
  }
}

// However the limits were learned, a file that's like the trusted backups but has new work in it
// is believed.
pub proof fn sound_upload_is_believed(trusted: [Trusted], upload: Upload, ignored: [Ignorable]) {
  require not upload.is_damaged and upload.profile.size > 0
  require every it in trusted {
    upload.profile.size * 100 >= it.upload.profile.size * 70
      and (upload.profile.variety - it.upload.profile.variety).abs() <= 12
      and upload.changed_groups(it.upload) >= 10
      and if upload.profile.empty_files is some(count)
          and it.upload.profile.empty_files is some(had) {
            count <= had
          }
  }

  require if trusted.last() is some(last) {
    upload.profile.shared_blocks(last.upload.profile) >= 50
  }

  claim judge(trusted, upload, ignored) is :believable(_)

  // The usual variety is that of one of these.
  spec recent = normal.since_last_acceptance(trusted).last_items(14)
  prove every it in recent {
    (upload.profile.variety - it.upload.profile.variety).abs() <= 12
  }

  spec limits = normal.learn(trusted)
  prove limits.min_variety <= upload.profile.variety <= limits.max_variety
}

// What's learned from an upload doesn't depend on anything from before the last acceptance. But one
// that's too like such a backup is below the sameness limit, and so is never a day's work.
pub proof fn learning_starts_afresh(
  trusted: [Trusted],
  other: [Trusted],
  upload: Upload,
  ignored: [Ignorable],
) {
  require normal.since_last_acceptance(trusted) == normal.since_last_acceptance(other)
  claim if judge(trusted, upload, ignored) is :believable(learned)
      and judge(other, upload, ignored) is :believable(other_learned) {
    learned == other_learned
      or (learned is none and is_let_in_as_same(trusted, upload, ignored))
      or (other_learned is none and is_let_in_as_same(other, upload, ignored))
  }
}

spec fn is_let_in_as_same(trusted: [Trusted], upload: Upload, ignored: [Ignorable]) -> Bool {
  ignored.has(:sameness)
    and crosses(:sameness, normal.learn(trusted), upload, compare(trusted, upload))
}
