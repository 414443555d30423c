// Measures an upload's contents as they stream past. Each measurement has a small type of its own,
// and `Meter` gives the bytes to them all.
//
// Profiles are saved. If the cutting or the hashes change, no new file will match a saved one.
import xxh { Xxh64 }
import ./profile { Group, Percent, Profile, empty_group, group_count }

pub unique type Meter {
  size: Size = 0,
  bytes: ByteCounts = ByteCounts {},
  sketch: Sketch = Sketch {},
  middle: Middle = Middle {},
  files: Files = Files {},
}

pub fn Meter.new() -> Meter { Meter {} }

pub fn Meter.add(edit self, chunk: [u8]) {
  // These two share a loop for speed.
  for byte in chunk {
    @bytes.add(byte)
    @sketch.add(byte)
  }

  @middle.add(chunk, @size)
  @files.add(chunk)
  @size += chunk.size
}

pub fn Meter.end_file(edit self) {
  @files.count_current()
  @end_entry()
}

// Ends any entry of an archive, without counting it as a file. Nothing of it may carry over to the
// next, or their order would count.
pub fn Meter.end_entry(edit self) {
  @sketch.start_afresh()
  @files.start_next()
}

pub fn Meter.finish(take self) -> Profile {
  // Plain contents are one file, but never count as an empty one.
  if @files.current_size > 0 { @end_file() }
  Profile {
    size: @size,
    variety: @bytes.variety(@size),
    groups: @sketch.groups,
    middle_hash: @middle.hash(@size),
    files_hash: @files.hash_sum,
    empty_files: @files.empty_count,
  }
}

// How often each value of a byte has come.
type ByteCounts { counts: [Int; 256] = [0; 256] }

fn ByteCounts.add(edit self, byte: u8) { @counts[byte] += 1 }

fn ByteCounts.variety(self, size: Size) -> Percent {
  var bits_per_byte = 0.0
  for count in @counts {
    if count == 0 { continue }
    share = F64(count) / F64(size)
    bits_per_byte -= share * share.log2()
  }

  (bits_per_byte / 8.0 * 100.0).round().to_int(0, 100) else panic("a byte holds 0 to 8 bits")
}

// Cuts the contents into blocks, and adds each block's hash to its group. The last few bytes decide
// where a block ends, so an insertion changes only the blocks around it.
type Sketch {
  window_hash: u64 = 0,  // of the file's last `window_size` bytes
  block_hash: u64 = fnv_start,
  groups: [Group; group_count] = [empty_group; group_count],
}

// Each byte shifts the window's hash along, so that the oldest one drops out of its 64 bits.
const window_size = 16
const window_shift = 64 / window_size

// A block ends when the window's hash is among the lowest 1 in this many.
const usual_block_size = 32
const block_end_limit: u64 = u64.max_value() / usual_block_size

const byte_codes: List<u64> = List.filled_by(256, byte => scramble(u64(byte + 1)))

const fnv_start: u64 = 0xCBF2_9CE4_8422_2325
const fnv_prime: u64 = 0x100_0000_01B3

fn Sketch.add(edit self, byte: u8) {
  @block_hash = (@block_hash ^ u64(byte)) *% fnv_prime
  @window_hash = (@window_hash <<% window_shift) +% byte_codes[byte]
  if @window_hash <= block_end_limit { @end_block() }
}

fn Sketch.start_afresh(edit self) {
  if @block_hash != fnv_start { @end_block() }
  @window_hash = 0
}

fn Sketch.end_block(edit self) {
  hash = scramble(@block_hash)
  edit group = @groups[Int(hash >> 32) % group_count]
  group.smallest = min(group.smallest, u32.wrap(hash))
  group.sum = group.sum +% u32.wrap(hash)
  @block_hash = fnv_start
}

// SplitMix64's last step, which spreads each bit of its input over the whole result.
fn scramble(value: u64) -> u64 {
  first = (value ^ (value >> 30)) *% 0xBF58_476D_1CE4_E5B9
  second = (first ^ (first >> 27)) *% 0x94D0_49BB_1331_11EB
  second ^ (second >> 31)
}

// Programs write the date in this many bytes at either end of a file. What's between is its middle.
const end_size = 256

// In a smaller file, the ends would be too much of it to leave out. It has none, and is all middle.
const least_size_with_ends = 2_048

// Hashes the contents both with and without their ends, until it's known whether they have any.
type Middle {
  whole: Xxh64 = Xxh64.new(),
  between_ends: Xxh64 = Xxh64.new(),
  held_back: List<u8> = [],  // from `between_ends`, since these may be the last end
}

// `chunk_at` is how many bytes came before this chunk.
fn Middle.add(edit self, chunk: [u8], chunk_at: Size) {
  chunk_end = chunk_at + chunk.size
  if chunk_end < least_size_with_ends { @whole.add(chunk) }

  past_first_end = chunk.last_items(max(chunk_end - end_size, 0))
  @held_back.extend(past_first_end)

  before_last_end = max(@held_back.size - end_size, 0)
  @between_ends.add(@held_back[..before_last_end])
  @held_back.remove_range(0, before_last_end)
}

fn Middle.hash(self, size: Size) -> u64 {
  if size < least_size_with_ends { @whole.digest() } else { @between_ends.digest() }
}

// Hashes each non-empty file, and counts the empty ones. A sum is the same in any order.
type Files {
  current: Xxh64 = Xxh64.new(),
  current_size: Size = 0,
  hash_sum: u64 = 0,
  empty_count: Int = 0,
}

fn Files.add(edit self, chunk: [u8]) {
  @current.add(chunk)
  @current_size += chunk.size
}

fn Files.count_current(edit self) {
  if @current_size == 0 { @empty_count += 1 } else { @hash_sum = @hash_sum +% @current.digest() }
}

fn Files.start_next(edit self) {
  @current = Xxh64.new()
  @current_size = 0
}
