// Measures a file as it streams past: its size, its byte variety and a sketch of its blocks.
//
// The contents decide where a block ends, about every 32 bytes, so an insertion changes only the
// blocks around it. Each block's hash puts it in one of 512 groups, and the sketch keeps two
// numbers for each group. So it takes 4 KB for a file of any size.
//
// Profiles are saved. If the cutting or the hashes change, no new file will match a saved one.

pub const group_count = 512

pub type Percent = Int where 0 <= it <= 100
pub type GroupCount = Int where 0 <= it <= group_count

// Two files have the same `smallest` hash about as often as they share a block, which measures a
// large change. Any block that comes or goes changes the `sum`, which measures a small one.
pub data Group { smallest: u32, sum: u32 }

// `variety` is the entropy of the bytes: 0 if they're all alike, about 60 for text, and 100 for a
// compressed or encrypted file.
pub data Profile { size: Size, variety: Percent, groups: [Group; group_count] }

const empty_group = Group { smallest: 0xFFFF_FFFF, sum: 0 }

// Estimates how many of the distinct blocks in either file are in both.
pub fn Profile.shared_blocks(self, other: Profile) -> Percent {
  var used = 0, shared = 0
  for at, group in @groups {
    if group == empty_group and other.groups[at] == empty_group { continue }
    used += 1
    if group.smallest == other.groups[at].smallest { shared += 1 }
  }

  if used == 0 { 100 } else { shared * 100 / used }
}

// An edit in one place changes about two groups, however large the file is.
pub fn Profile.changed_groups(self, other: Profile) -> GroupCount {
  claim if self == other { result == 0 }

  var changed = 0
  for at, group in @groups {
    if group != other.groups[at] { changed += 1 }
  }

  changed
}

// SplitMix64's last step, which spreads each bit of its input over the whole result.
fn scramble(value: u64) -> u64 {
  first = (value ^ (value >> 30)) *% 0xBF58_476D_1CE4_E5B9
  second = (first ^ (first >> 27)) *% 0x94D0_49BB_1331_11EB
  second ^ (second >> 31)
}

const byte_codes: List<u64> = List.filled_by(256, byte => scramble(u64(byte + 1)))

const fnv_start: u64 = 0xCBF2_9CE4_8422_2325
const fnv_prime: u64 = 0x100_0000_01B3

pub unique type Meter {
  byte_counts: [Int; 256] = [0; 256],
  window_hash: u64 = 0,  // of the last 16 bytes
  block_hash: u64 = fnv_start,
  groups: [Group; group_count] = [empty_group; group_count],
}

pub fn Meter.new() -> Meter { Meter {} }

pub fn Meter.add(edit self, chunk: [u8]) {
  for byte in chunk {
    @byte_counts[byte] += 1
    @block_hash = (@block_hash ^ u64(byte)) *% fnv_prime
    @window_hash = (@window_hash <<% 4) +% byte_codes[byte]
    if @window_hash >> 59 == 0 { @end_block() }
  }
}

fn Meter.end_block(edit self) {
  hash = scramble(@block_hash)
  edit group = @groups[Int(hash >> 32) % group_count]
  group.smallest = min(group.smallest, u32.wrap(hash))
  group.sum = group.sum +% u32.wrap(hash)
  @block_hash = fnv_start
}

pub fn Meter.finish(take self) -> Profile {
  if @block_hash != fnv_start { @end_block() }
  size = @byte_counts.sum()
  Profile { size, variety: variety(@byte_counts, size), groups: @groups }
}

fn variety(byte_counts: [Int], size: Int) -> Percent {
  var bits_per_byte = 0.0
  for count in byte_counts {
    if count == 0 { continue }
    share = F64(count) / F64(size)
    bits_per_byte -= share * share.log2()
  }

  (bits_per_byte / 8.0 * 100.0).round().to_int(0, 100) else panic("a byte holds 0 to 8 bits")
}
