// Measures an upload's contents as they stream past: their size, their byte variety, a sketch of
// their blocks, hashes of their middle and their files, and how many of those files are empty.
//
// The contents decide where a block ends, about every 32 bytes, so an insertion changes only the
// blocks around it. Each block's hash puts it in one of 512 groups, and the sketch keeps two
// numbers for each group. So it takes 4 KB for a file of any size. Each file of an archive is cut
// up by itself, so their order makes no difference to the sketch.
//
// Profiles are saved. If the cutting or the hashes change, no new file will match a saved one.
import xxh { Xxh64 }

pub const group_count = 512

// Programs write the date in this many bytes at either end of a file. What's between is its middle.
const end_size = 256

// In a smaller file, the ends are too much of it to leave out, so all of it is its middle.
const least_size_with_ends = 2_048

pub type Percent = Int where 0 <= it <= 100
pub type GroupCount = Int where 0 <= it <= group_count

// Two files have the same `smallest` hash about as often as they share a block, which measures a
// large change. Any block that comes or goes changes the `sum`, which measures a small one.
pub data Group { smallest: u32, sum: u32 }

// `variety` is the entropy of the bytes: 0 if they're all alike, about 60 for text, and 100 for a
// compressed or encrypted file. `files_hash` is of the non-empty files' bytes, in any order. A
// field is none only if an earlier release left it out.
pub data Profile {
  size: Size,
  variety: Percent,
  groups: [Group; group_count],
  middle_hash: u64? = none,
  files_hash: u64? = none,
  empty_files: Int? = none,
}

const empty_group = Group { smallest: 0xFFFF_FFFF, sum: 0 }

// Whether the two hold the same files, or the same contents but for what's at their ends. The
// groups have no say, since they stay the same when blocks only change places.
pub fn Profile.repeats(self, other: Profile) -> Bool {
  claim if @size == other.size and @middle_hash is some(it) and other.middle_hash == it { result }
  claim if @files_hash is some(it) and other.files_hash == it { result }

  // Nothing else is a repeat, or sound backups would be taken for frozen ones.
  claim if result {
    (@size == other.size and @middle_hash is some(it) and other.middle_hash == it)
      or (@files_hash is some(files) and other.files_hash == files)
  }

  has_same_middle = @middle_hash is not none and @middle_hash == other.middle_hash
  has_same_files = @files_hash is not none and @files_hash == other.files_hash
  (@size == other.size and has_same_middle) or has_same_files
}

// Estimates how many of the distinct blocks in either file are in both.
pub fn Profile.shared_blocks(self, other: Profile) -> Percent {
  spec in_either = range_list(0, group_count).count(at => is_in_either(self, other, at))
  spec in_both = range_list(0, group_count).count(at => is_in_both(self, other, at))
  claim result == if in_either == 0 { 100 } else { in_both * 100 / in_either }

  var used = 0, shared = 0
  for at, group in @groups {
    invariant used == range_list(0, at).count(done => is_in_either(self, other, done))

    if group == empty_group and other.groups[at] == empty_group { continue }
    used += 1
    if group.smallest == other.groups[at].smallest { shared += 1 }
  }

  if used == 0 { 100 } else { shared * 100 / used }
}

spec fn is_in_either(a: Profile, b: Profile, at: Int) -> Bool {
  a.groups.get(at) != empty_group or b.groups.get(at) != empty_group
}

spec fn is_in_both(a: Profile, b: Profile, at: Int) -> Bool {
  is_in_either(a, b, at) and a.groups.get(at)?.smallest == b.groups.get(at)?.smallest
}

// A new time stamp in the middle mostly changes 3 to 5 groups, however large the file is.
pub fn Profile.changed_groups(self, other: Profile) -> GroupCount {
  claim (result == 0) == @repeats(other)
  claim if not @repeats(other) {
    result == max(range_list(0, group_count).count(at => @groups[at] != other.groups[at]), 1)
  }

  if @repeats(other) { return 0 }

  var changed = 0
  for at, group in @groups {
    if group != other.groups[at] { changed += 1 }
  }

  max(changed, 1)  // Blocks that have only moved are a change too, though no group shows it.
}

// SplitMix64's last step, which spreads each bit of its input over the whole result.
fn scramble(value: u64) -> u64 {
  first = (value ^ (value >> 30)) *% 0xBF58_476D_1CE4_E5B9
  second = (first ^ (first >> 27)) *% 0x94D0_49BB_1331_11EB
  second ^ (second >> 31)
}

const byte_codes: List<u64> = List.filled_by(256, byte => scramble(u64(byte + 1)))

const fnv_start: u64 = 0xCBF2_9CE4_8422_2325
const fnv_prime: u64 = 0x100_0000_01B3

pub unique type Meter {
  size: Size = 0,
  byte_counts: [Int; 256] = [0; 256],
  window_hash: u64 = 0,  // of the file's last 16 bytes
  block_hash: u64 = fnv_start,
  groups: [Group; group_count] = [empty_group; group_count],
  middle: Xxh64 = Xxh64.new(),
  held_back: List<u8> = [],    // from `middle`, since the contents may end with them
  whole: Xxh64 = Xxh64.new(),  // while the contents are too small to have ends
  file: Xxh64 = Xxh64.new(),
  file_size: Size = 0,
  files_hash: u64 = 0,  // of the files that have ended
  empty_files: Int = 0,
}

pub fn Meter.new() -> Meter { Meter {} }

pub fn Meter.add(edit self, chunk: [u8]) {
  for byte in chunk {
    @byte_counts[byte] += 1
    @block_hash = (@block_hash ^ u64(byte)) *% fnv_prime
    @window_hash = (@window_hash <<% 4) +% byte_codes[byte]
    if @window_hash >> 59 == 0 { @end_block() }
  }

  @held_back.extend(chunk.last_items(max(@size + chunk.size - end_size, 0)))
  ready = max(@held_back.size - end_size, 0)
  @middle.add(@held_back[..ready])
  @held_back.remove_range(0, ready)
  @size += chunk.size
  if @size < least_size_with_ends { @whole.add(chunk) }
  @file.add(chunk)
  @file_size += chunk.size
}

pub fn Meter.end_file(edit self) {
  if @file_size == 0 { @empty_files += 1 } else { @files_hash = @files_hash +% @file.digest() }
  @end_entry()
}

// Ends any entry of an archive, without counting it as a file. Nothing of it may carry over to the
// next, or their order would count.
pub fn Meter.end_entry(edit self) {
  if @block_hash != fnv_start { @end_block() }
  @window_hash = 0
  @file = Xxh64.new()
  @file_size = 0
}

fn Meter.end_block(edit self) {
  hash = scramble(@block_hash)
  edit group = @groups[Int(hash >> 32) % group_count]
  group.smallest = min(group.smallest, u32.wrap(hash))
  group.sum = group.sum +% u32.wrap(hash)
  @block_hash = fnv_start
}

pub fn Meter.finish(take self) -> Profile {
  // Plain contents are one file, but never count as an empty one.
  if @file_size > 0 { @end_file() }
  Profile {
    size: @size,
    variety: variety(@byte_counts, @size),
    groups: @groups,
    middle_hash: if @size < least_size_with_ends { @whole.digest() } else { @middle.digest() },
    files_hash: @files_hash,
    empty_files: @empty_files,
  }
}

fn variety(byte_counts: [Int], size: Int) -> Percent {
  var bits_per_byte = 0.0
  for count in byte_counts {
    if count == 0 { continue }
    share = F64(count) / F64(size)
    bits_per_byte -= share * share.log2()
  }

  (bits_per_byte / 8.0 * 100.0).round().to_int(0, 100) else panic("a byte holds 0 to 8 bits")
}
