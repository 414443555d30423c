// What's measured of an upload's contents, and how two of them compare. meter.stet does the
// measuring.
//
// The contents are cut into blocks of about 32 bytes. Each block's hash puts it in one of 512
// groups, and a profile keeps two numbers for each group. So it takes 4 KB for a file of any size.
// Each file of an archive is cut up by itself, so their order makes no difference to the groups.

pub const group_count = 512

pub type Percent = Int where 0 <= it <= 100
pub type GroupCount = Int where 0 <= it <= group_count

// Two files have the same `smallest` hash about as often as they share a block, which measures a
// large change. Any block that comes or goes changes the `sum`, which measures a small one.
pub data Group { smallest: u32, sum: u32 }

// `variety` is the entropy of the bytes: 0 if they're all alike, about 60 for text, and 100 for a
// compressed or encrypted file. `middle_hash` leaves out the first and last 256 bytes, where a date
// may be, but is of the whole if that's under 2,048 bytes. `files_hash` is of the non-empty files'
// bytes, in any order. A field is none only if an earlier release left it out.
pub data Profile {
  size: Size,
  variety: Percent,
  groups: [Group; group_count],
  middle_hash: u64? = none,
  files_hash: u64? = none,
  empty_files: Int? = none,
}

pub const empty_group = Group { smallest: 0xFFFF_FFFF, sum: 0 }

// Whether the two hold the same files, or the same contents but for what's at their ends. The
// groups have no say, since they stay the same when blocks only change places.
pub fn Profile.repeats(self, other: Profile) -> Bool {
  claim if @size == other.size and @middle_hash is some(it) and other.middle_hash == it { result }
  claim if @files_hash is some(it) and other.files_hash == it { result }

  // Nothing else is a repeat, or sound backups would be taken for frozen ones.
  claim if result {
    (@size == other.size and @middle_hash is some(it) and other.middle_hash == it)
      or (@files_hash is some(files) and other.files_hash == files)
  }

  has_same_middle = @middle_hash is not none and @middle_hash == other.middle_hash
  has_same_files = @files_hash is not none and @files_hash == other.files_hash
  (@size == other.size and has_same_middle) or has_same_files
}

// Estimates how many of the distinct blocks in either file are in both.
pub fn Profile.shared_blocks(self, other: Profile) -> Percent {
  spec in_either = range_list(0, group_count).count(at => is_in_either(self, other, at))
  spec in_both = range_list(0, group_count).count(at => is_in_both(self, other, at))
  claim result == if in_either == 0 { 100 } else { in_both * 100 / in_either }

  var used = 0, shared = 0
  for at, group in @groups {
    invariant used == range_list(0, at).count(done => is_in_either(self, other, done))

    if group == empty_group and other.groups[at] == empty_group { continue }
    used += 1
    if group.smallest == other.groups[at].smallest { shared += 1 }
  }

  if used == 0 { 100 } else { shared * 100 / used }
}

spec fn is_in_either(a: Profile, b: Profile, at: Int) -> Bool {
  a.groups.get(at) != empty_group or b.groups.get(at) != empty_group
}

spec fn is_in_both(a: Profile, b: Profile, at: Int) -> Bool {
  is_in_either(a, b, at) and a.groups.get(at)?.smallest == b.groups.get(at)?.smallest
}

// A new time stamp in the middle mostly changes 3 to 5 groups, however large the file is.
pub fn Profile.changed_groups(self, other: Profile) -> GroupCount {
  claim (result == 0) == @repeats(other)
  claim if not @repeats(other) {
    result == max(range_list(0, group_count).count(at => @groups[at] != other.groups[at]), 1)
  }

  if @repeats(other) { return 0 }

  var changed = 0
  for at, group in @groups {
    if group != other.groups[at] { changed += 1 }
  }

  max(changed, 1)  // Blocks that have only moved are a change too, though no group shows it.
}
