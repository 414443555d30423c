// Reads the regular files of a tar in the ustar, GNU or pax format. The fields are those that POSIX
// gives under `pax`. Every number comes from the sender, so none is trusted.
must only panic explicitly

import ./input { Damaged, Input, Sink }
import ./sparse { SparseMap }

pub const block_size = 512

// Where a header has each of its fields.
const name_field = Field { at: 0, size: 100 }
const size_field = Field { at: 124, size: number_size }
const checksum_field = Field { at: 148, size: 8 }
const kind_at = 156
const mark_field = Field { at: 257, size: 5 }

// GNU's header for a sparse file has room for four runs of its map, and each block that follows it
// for 21. A run is two numbers, and the byte after the runs says whether there's another block.
const first_runs_field = Field { at: 386, size: 4 * run_size + 1 }
const real_size_field = Field { at: 483, size: number_size }
const more_runs_field = Field { at: 0, size: 21 * run_size + 1 }

const number_size = 12
const run_size = 2 * number_size

// Most programs pad a tar to a multiple of this.
const record_size = 20 * block_size

// This much of a file's start is enough to tell whether it's a tar.
pub const telling_size = record_size + 1

data Field { at: Size, size: Size } where at + size <= block_size

fn Field.end(self) -> Int { @at + @size }

fn Field.of(self, block: [u8]) -> [u8] {
  require block.size == block_size

  block[@at..@end()]
}

// Whether a file that begins like this is meant to be a tar, sound or not.
pub fn is_start(start: [u8]) -> Bool { has_mark(start) or has_sound_header(start) }

fn has_mark(start: [u8]) -> Bool {
  start.slice(mark_field.at, mark_field.end()) == "ustar".bytes
}

// GNU's `--label` writes a header that has no mark.
pub fn has_sound_header(start: [u8]) -> Bool {
  header = start.slice(0, block_size) else return false
  (has_mark(header) or header[kind_at] == 'V') and has_right_checksum(header)
}

// A tar with no entries has no header either. It's just its two closing blocks, padded or not.
// `start` is the file's first `telling_size` bytes, or all of a shorter one.
pub fn has_no_entries(start: [u8]) -> Bool {
  (start.size == 2 * block_size or start.size == record_size) and is_zeros(start)
}

// Gives `add` the next regular file's bytes, or returns false at the tar's end. Fails unless the
// tar is whole, and is all of the input but for a padding of zeros.
pub fn pass_next_file(edit input: Input, add: Sink) -> Bool {
  Entry { header, size, extended } = next_file(edit input) else {
    pass_ending(edit input)
    return false
  }

  if header.kind() == 'S' {
    pass_gnu_sparse(edit input, header.block, size, add)
  } else {
    pass_file(edit input, extended, size, add)
  }

  skip_padding(edit input)
  true
}

// Each of the next three returns none at the first of the tar's two closing blocks.
fn next_file(edit input: Input) -> Entry? {
  var entry = try next_entry(edit input)
  while not entry.is_file() {
    // Only GNU's list of what's in a folder has data. The others have none, whatever their size.
    if entry.header.kind() == 'D' { input.skip(entry.size) }
    skip_padding(edit input)
    entry = try next_entry(edit input)
  }

  entry
}

fn next_entry(edit input: Input) -> Entry? {
  var extended = Extended {}, header = try next_header(edit input)
  while header.is_pax_records() or header.is_note() {
    if header.is_pax_records() {
      extended.read_records(edit input, header.size)
    } else {
      input.skip(header.size)
    }

    skip_padding(edit input)
    header = try next_header(edit input)
  }

  size = extended.size else header.size
  Entry { header, size, extended }
}

fn next_header(edit input: Input) -> Header? {
  block = input.take_bytes(block_size)
  if is_zeros(block) { return none }
  if not has_right_checksum(block) { fail Damaged {} }
  size = number(size_field.of(block)) else fail Damaged {}
  Header { block, size }
}

// All that may follow the first closing block is the second, and a padding of zeros.
fn pass_ending(edit input: Input) {
  if not is_zeros(input.take_bytes(block_size)) { fail Damaged {} }
  input.pass_rest(chunk => if not is_zeros(chunk) { fail Damaged {} })
}

data Header { block: List<u8>, size: Size } where block.size == block_size

fn Header.kind(self) -> u8 { @block[kind_at] }

fn Header.is_pax_records(self) -> Bool { @kind() is 'x' | 'X' }

// It describes the next entry or the whole archive, as with a long name or a label.
fn Header.is_note(self) -> Bool { @kind() is 'g' | 'K' | 'L' | 'V' }

// A file, a folder, a link or the like. Its `size` may come from pax records, and not its header.
data Entry { header: Header, size: Size, extended: Extended }

fn Entry.is_file(self) -> Bool {
  match @header.kind() {
    '1'..='6' | 'D' => false  // links, devices, folders and pipes
    // An old tar has one kind for files and folders, and tells a folder by its name.
    0 => @size > 0 or not name_field.of(@header.block).cut(0).0.ends_with("/")
    else => true
  }
}

// What a pax header says of the next entry, in place of that entry's own header. Only a sparse file
// has a `real_size`, which includes its holes.
data Extended {
  size: Size? = none,
  real_size: Size? = none,
  map: SparseMap = SparseMap.new(),
  has_map_in_data: Bool = false,
}

// Each record is like "11 size=42\n", and begins with its own length. Any of them may be huge, so
// none is held whole.
fn Extended.read_records(edit self, edit input: Input, size: Size) {
  end = input.position() + size
  while input.position() < end {
    record_at = input.position()
    record_end = Size.of(record_at + decimal(edit input, ' ')) else fail Damaged {}
    @read_value(edit input, record_end)
    if input.position() != record_end or record_end > end { fail Damaged {} }
  }
}

// The three versions of GNU's sparse files have a record for each number of the map, one record for
// all of it, or the map at the start of the data.
fn Extended.read_value(edit self, edit input: Input, record_end: Size) {
  if input.skip_prefix("size=") {
    @size = decimal(edit input)
  } else if input.skip_prefix("GNU.sparse.size=") {
    @real_size = decimal(edit input)
  } else if input.skip_prefix("GNU.sparse.offset=") or input.skip_prefix("GNU.sparse.numbytes=") {
    @map.push(decimal(edit input))
  } else if input.skip_prefix("GNU.sparse.map=") {
    loop {
      @map.push(digits(edit input))
      if not input.skip_prefix(",") { break }
    }

    if not input.skip_prefix("\n") { fail Damaged {} }
  } else if input.skip_prefix("GNU.sparse.realsize=") {
    @real_size = decimal(edit input)
    @has_map_in_data = true
  } else {
    input.skip(Size.of(record_end - 1 - input.position()) else fail Damaged {})
    if not input.skip_prefix("\n") { fail Damaged {} }
  }
}

fn pass_file(edit input: Input, take extended: Extended, size: Size, add: Sink) {
  real_size = extended.real_size else return input.pass(size, add)
  end = input.position() + size
  if extended.has_map_in_data {
    for _ in 0..2 * decimal(edit input) { extended.map.push(decimal(edit input)) }
    skip_padding(edit input)
  }

  stored_size = Size.of(end - input.position()) else fail Damaged {}
  extended.map.expand(edit input, stored_size, real_size, add)
}

fn pass_gnu_sparse(edit input: Input, header: [u8], size: Size, add: Sink) {
  require header.size == block_size

  var map = SparseMap.new(), runs = copy first_runs_field.of(header)
  loop {
    for field in runs.chunks(number_size) {
      if field.size < number_size or field[0] == 0 { break }
      map.push(number(field) else fail Damaged {})
    }

    if runs.last() == 0 { break }
    runs = copy more_runs_field.of(input.take_bytes(block_size))
  }

  map.expand(edit input, size, number(real_size_field.of(header)) else fail Damaged {}, add)
}

// Reads a number, and the byte that ends it.
fn decimal(edit input: Input, ending: u8 = '\n') -> Size {
  value = digits(edit input)
  if not input.skip_prefix([ending]) { fail Damaged {} }
  value
}

fn digits(edit input: Input) -> Size {
  var value: Size = 0
  while input.peek_byte().to_digit(10) is some(digit) {
    value = Size.of(value * 10 + digit) else fail Damaged {}
    input.skip(1)
  }

  value
}

// A header's number is in octal, unless its top bit is set, which is how GNU writes a large one.
fn number(field: [u8]) -> Size? {
  if field.first() == 0x80 {
    var value: Size = 0
    for byte in field[1..] {
      value = try Size.of(try value.checked_mul(256)?.checked_add(byte))
    }

    return value
  }

  octal = field.cut(0).0.trim()
  if octal.is_empty() { 0 } else { Size.of(try octal.parse_digits(8)) }
}

// The sum counts its own field as spaces. Some old programs took the bytes for signed ones.
fn has_right_checksum(header: [u8]) -> Bool {
  require header.size == block_size

  var unsigned = 0, signed = 0
  for at, byte in header {
    value = if checksum_field.at <= at < checksum_field.end() { u8(' ') } else { byte }
    unsigned += value
    signed += i8.wrap(value)
  }

  number(checksum_field.of(header)) is some(stated) and (stated == unsigned or stated == signed)
}

fn skip_padding(edit input: Input) { input.skip((-input.position()).floor_mod(block_size)) }

fn is_zeros(bytes: [u8]) -> Bool { bytes.all(byte => byte == 0) }
