// What's kept about each upload.
import time { Date }
import server/attachments
import ./calendar { BusinessDay }
import ./profile { GroupCount, Percent, Profile }
import ./warning { Warning }

// A later upload has a greater id. `day` is the day that it follows, by the calendar as it was
// then. `file` is what was sent, and `profile` measures its contents, unpacked if they could be.
// One that an earlier release stored counts as undamaged.
pub data Upload {
  id: Text,
  received_at: Moment,
  day: BusinessDay,
  file: attachments.File,
  profile: Profile,
  is_damaged: Bool = false,
}

// What a `damaged` warning measures.
pub fn Upload.damaged_count(self) -> Int {
  if @is_damaged { 1 } else { 0 }
}

// The profiles alone won't do, since an archive that an earlier release stored wasn't unpacked.
pub fn Upload.repeats(self, other: Upload) -> Bool {
  claim if @file.sha256 == other.file.sha256 or @profile.repeats(other.profile) { result }

  // Another file is never a repeat unless its contents are, or a day's work would pass for none.
  claim if result and @file.sha256 != other.file.sha256 { @profile.repeats(other.profile) }

  @file.sha256 == other.file.sha256 or @profile.repeats(other.profile)
}

pub fn Upload.changed_groups(self, other: Upload) -> GroupCount {
  claim if @file.sha256 != other.file.sha256 { result == @profile.changed_groups(other.profile) }

  if @repeats(other) { 0 } else { @profile.changed_groups(other.profile) }
}

// How an upload differs from the trusted backups that came before it.
pub data Change { shared_blocks: Percent, changed_groups: GroupCount }

// A technician's decision that a suspicious upload was a real change, and what they overruled.
pub data Acceptance { by: Text, at: Moment, warnings: List<Warning> }

// `day_of_work` is none unless the upload shows what an open day normally does to the file.
// An accepted backup may be removed before older ones are. So once a backup is the oldest that's
// left from an acceptance on, `is_first_since_acceptance` marks the place.
pub data Trusted {
  upload: Upload,
  day_of_work: Change? = none,
  acceptance: Acceptance? = none,
  is_first_since_acceptance: Bool = false,
}

pub fn Trusted.night(self) -> Date { @upload.day.date }

pub fn Trusted.starts_new_normal(self) -> Bool {
  @acceptance is not none or @is_first_since_acceptance
}

// Whether it's the same backup, with or without that mark.
pub spec fn Trusted.is_same_as(self, other: Trusted) -> Bool {
  @upload == other.upload and @day_of_work == other.day_of_work and @acceptance == other.acceptance
}

pub data Suspect { upload: Upload, warnings: List<Warning> }
