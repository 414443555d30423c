// Reads the regular files of a tar in the ustar, GNU or pax format. The fields are those that POSIX
// gives under `pax`. Every number comes from the sender, so none is trusted.
must only panic explicitly

import ./input { Damaged, Input, Sink }
import ./sparse { SparseMap }

pub const block_size = 512
const mark_at = 257
const kind_at = 156

// Most programs pad a tar to a multiple of this.
const record_size = 20 * block_size

// This much of a file's start is enough to tell whether it's a tar.
pub const telling_size = record_size + 1

// Whether a file that begins like this is meant to be a tar, sound or not.
pub fn is_start(start: [u8]) -> Bool { has_mark(start) or has_sound_header(start) }

fn has_mark(start: [u8]) -> Bool { start.slice(mark_at, mark_at + 5) == "ustar".bytes }

// GNU's `--label` writes a header that has no mark.
pub fn has_sound_header(start: [u8]) -> Bool {
  header = start.slice(0, block_size) else return false
  (has_mark(header) or header[kind_at] == 'V') and has_right_checksum(header)
}

// A tar with no entries has no header either. It's just its two closing blocks, padded or not.
// `start` is the file's first `telling_size` bytes, or all of a shorter one.
pub fn has_no_entries(start: [u8]) -> Bool {
  (start.size == 2 * block_size or start.size == record_size) and is_zeros(start)
}

// Gives `add` the next regular file's bytes, or returns false at the tar's end. Fails unless the
// tar is whole, and is all of the input but for a padding of zeros.
pub fn pass_next_file(edit input: Input, add: Sink) -> Bool {
  var extended = Extended {}
  loop {
    header = input.take_bytes(block_size)
    if is_zeros(header) { break }
    if not has_right_checksum(header) { fail Damaged {} }

    own_size = number(header[124..136]) else fail Damaged {}
    match header[kind_at] {
      // These describe the next entry or the whole archive, as with a long name or a label.
      'x' | 'X' => extended.read_records(edit input, own_size)
      'g' | 'K' | 'L' | 'V' => input.skip(own_size)
      kind => {
        size = extended.size else own_size
        match kind {
          '1'..='6' => {}  // Links, devices, folders and pipes have no data, whatever their size.
          'D' => input.skip(size)  // GNU's list of what's in a folder
          0 if size == 0 and header[..100].cut(0).0.ends_with("/") => {}  // an old tar's folder
          else => {
            if kind == 'S' {
              pass_gnu_sparse(edit input, header, size, add)
            } else {
              pass_file(edit input, take extended, size, add)
            }

            skip_padding(edit input)
            return true
          }
        }

        extended = Extended {}
      }
    }

    skip_padding(edit input)
  }

  if not is_zeros(input.take_bytes(block_size)) { fail Damaged {} }
  input.pass_rest(chunk => if not is_zeros(chunk) { fail Damaged {} })
  false
}

// What a pax header says of the next entry, in place of that entry's own header. Only a sparse file
// has a `real_size`, which includes its holes.
data Extended {
  size: Size? = none,
  real_size: Size? = none,
  map: SparseMap = SparseMap.new(),
  has_map_in_data: Bool = false,
}

// Each record is like "11 size=42\n", and begins with its own length. Any of them may be huge, so
// none is held whole.
fn Extended.read_records(edit self, edit input: Input, size: Size) {
  end = input.position() + size
  while input.position() < end {
    record_at = input.position()
    record_end = Size.of(record_at + decimal(edit input, ' ')) else fail Damaged {}
    @read_value(edit input, record_end)
    if input.position() != record_end or record_end > end { fail Damaged {} }
  }
}

// The three versions of GNU's sparse files have a record for each number of the map, one record for
// all of it, or the map at the start of the data.
fn Extended.read_value(edit self, edit input: Input, record_end: Size) {
  if input.skip_prefix("size=") {
    @size = decimal(edit input)
  } else if input.skip_prefix("GNU.sparse.size=") {
    @real_size = decimal(edit input)
  } else if input.skip_prefix("GNU.sparse.offset=") or input.skip_prefix("GNU.sparse.numbytes=") {
    @map.push(decimal(edit input))
  } else if input.skip_prefix("GNU.sparse.map=") {
    loop {
      @map.push(digits(edit input))
      if not input.skip_prefix(",") { break }
    }

    if not input.skip_prefix("\n") { fail Damaged {} }
  } else if input.skip_prefix("GNU.sparse.realsize=") {
    @real_size = decimal(edit input)
    @has_map_in_data = true
  } else {
    input.skip(Size.of(record_end - 1 - input.position()) else fail Damaged {})
    if not input.skip_prefix("\n") { fail Damaged {} }
  }
}

fn pass_file(edit input: Input, take extended: Extended, size: Size, add: Sink) {
  real_size = extended.real_size else return input.pass(size, add)
  end = input.position() + size
  if extended.has_map_in_data {
    for _ in 0..2 * decimal(edit input) { extended.map.push(decimal(edit input)) }
    skip_padding(edit input)
  }

  stored_size = Size.of(end - input.position()) else fail Damaged {}
  extended.map.expand(edit input, stored_size, real_size, add)
}

// The header has room for four runs of the map, and each block that follows it for 21. The byte
// after them says whether there's another block.
fn pass_gnu_sparse(edit input: Input, header: [u8], size: Size, add: Sink) {
  require header.size == block_size

  var map = SparseMap.new(), runs = copy header[386..483]
  loop {
    for field in runs.chunks(12) {
      if field.size < 12 or field[0] == 0 { break }
      map.push(number(field) else fail Damaged {})
    }

    if runs.last() == 0 { break }
    runs = copy input.take_bytes(block_size)[..505]
  }

  map.expand(edit input, size, number(header[483..495]) else fail Damaged {}, add)
}

// Reads a number, and the byte that ends it.
fn decimal(edit input: Input, ending: u8 = '\n') -> Size {
  value = digits(edit input)
  if not input.skip_prefix([ending]) { fail Damaged {} }
  value
}

fn digits(edit input: Input) -> Size {
  var value: Size = 0
  while input.peek_byte().to_digit(10) is some(digit) {
    value = Size.of(value * 10 + digit) else fail Damaged {}
    input.skip(1)
  }

  value
}

// A header's number is in octal, unless its top bit is set, which is how GNU writes a large one.
fn number(field: [u8]) -> Size? {
  if field.first() == 0x80 {
    var value: Size = 0
    for byte in field[1..] {
      value = try Size.of(try value.checked_mul(256)?.checked_add(byte))
    }

    return value
  }

  octal = field.cut(0).0.trim()
  if octal.is_empty() { 0 } else { Size.of(try octal.parse_digits(8)) }
}

// The sum counts its own field as spaces. Some old programs took the bytes for signed ones.
fn has_right_checksum(header: [u8]) -> Bool {
  require header.size == block_size

  var unsigned = 0, signed = 0
  for at, byte in header {
    value = if 148 <= at < 156 { u8(' ') } else { byte }
    unsigned += value
    signed += i8.wrap(value)
  }

  number(header[148..156]) is some(stated) and (stated == unsigned or stated == signed)
}

fn skip_padding(edit input: Input) { input.skip((-input.position()).floor_mod(block_size)) }

fn is_zeros(bytes: [u8]) -> Bool { bytes.all(byte => byte == 0) }
