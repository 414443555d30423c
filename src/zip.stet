// Lists a zip archive's entries, from the directory at its end. The offsets of the fields are those
// of PKWARE's APPNOTE.TXT, section 4.3. Every number comes from the sender, so none is trusted.
must only panic explicitly

import cursor
import io
import ./input { Damaged, Span, read }

// What the directory says of an entry. `size` and `checksum` are those of the unpacked bytes. It
// `is_supported` if it has no password, and is stored or deflated. It `is_file` unless it's a
// folder or a link.
pub data Entry {
  header_at: Size,
  packed_size: Size,
  is_supported: Bool,
  is_deflated: Bool,
  size: Size,
  checksum: u32,
  is_file: Bool,
}

const header_mark = 0x0403_4B50
const record_mark = 0x0201_4B50
const end_mark = 0x0605_4B50
const zip64_end_mark = 0x0606_4B50
const zip64_locator_mark = 0x0706_4B50

const header_size = 30
const record_size = 46
const end_size = 22
const zip64_end_size = 56
const zip64_locator_size = 20
const max_comment_size = 65_535

const stored = 0
const deflated = 8
const encrypted_flag = 1
const zip64_field = 1
const see_zip64 = 0xFFFF_FFFF

// The top four bits of an entry's attributes have its type on Unix.
const unix_folder = 0x4
const unix_link = 0xA
const dos_folder_flag = 0x10

// Calls `visit` with each entry, in the directory's order.
pub fn each_entry<E>(file: io.File, visit: fn(Entry) fails E | Damaged | io.Error)
    fails E | Damaged | io.Error {
  directory = find_directory(file)
  var at: Int = directory.span.at, count = 0, packed_bytes = 0
  while at < directory.span.end() {
    entry = read_entry(file, edit at)

    // Entries that share their bytes could have a small file read millions of times over.
    packed_bytes += header_size + entry.packed_size
    if packed_bytes > directory.span.at { fail Damaged {} }

    visit(entry)
    count += 1
  }

  // Some programs let the count wrap around.
  if at != directory.span.end() or u16.wrap(count) != directory.count { fail Damaged {} }
}

data Directory { span: Span, count: u16 }

// A comment or a stored zip may hold an end record too, but its directory isn't just before it.
fn find_directory(file: io.File) -> Directory {
  tail_at = max(file.size() - end_size - max_comment_size, 0)
  tail = read(file, tail_at, file.size() - tail_at)
  last_nonzero = tail.find_last_where(byte => byte != 0) else fail Damaged {}
  for at in reverse 0..tail.size - end_size + 1 {
    end = tail[at..at + end_size]
    if end.load_le32(0) != end_mark { continue }
    if not (last_nonzero < at + end_size + end.load_le16(20) <= tail.size) { continue }

    span = Span { at: end.load_le32(16), size: end.load_le32(12) }
    if span.end() == tail_at + at { return Directory { span, count: end.load_le16(10) } }
    if zip64_directory(file, tail_at + at) is some(directory) { return directory }
  }

  fail Damaged {}
}

fn zip64_directory(file: io.File, end_at: Size) -> Directory? {
  locator_at = try Size.of(end_at - zip64_locator_size)
  locator = read(file, locator_at, zip64_locator_size)
  if locator.load_le32(0) != zip64_locator_mark { return none }

  at = try Size.of(locator.load_le64(8))
  end = try file.read_exact(at, zip64_end_size)
  span = Span { at: try Size.of(end.load_le64(48)), size: try Size.of(end.load_le64(40)) }
  stated_size = 12 + try Size.of(end.load_le64(4))
  if end.load_le32(0) != zip64_end_mark { return none }
  if span.end() != at or at + stated_size != locator_at { return none }
  Directory { span, count: u16.wrap(end.load_le64(32)) }
}

// Reads the directory's record at `at`, and moves on to the next.
fn read_entry(file: io.File, edit at: Int) -> Entry {
  record = read(file, at, record_size)
  (flags, method) = (record.load_le16(8), record.load_le16(10))
  if record.load_le32(0) != record_mark { fail Damaged {} }

  name_size = Int(record.load_le16(28))
  name_and_extra = read(file, at + record_size, name_size + record.load_le16(30))
  (name, extra) = (name_and_extra[..name_size], name_and_extra[name_size..])
  at += record_size + name_and_extra.size + record.load_le16(32)

  (size, packed_size, header_at) = sizes_and_offset(record, extra) catch cursor.Error(_) {
    fail Damaged {}
  }

  Entry {
    header_at,
    packed_size,
    is_supported: (flags & encrypted_flag) == 0 and (method == stored or method == deflated),
    // An empty folder may have no data at all.
    is_deflated: method == deflated and packed_size > 0,
    size,
    checksum: record.load_le32(16),
    is_file: is_file(name, record.load_le32(38), size),
  }
}

// Programs differ in how they mark a folder, and an entry that has bytes isn't one. Any other type
// is a file, since Info-ZIP gives a pipe's type to what it reads from one.
fn is_file(name: [u8], attributes: u32, size: Size) -> Bool {
  is_marked_as_folder = name.ends_with("/")
    or name.ends_with("\\")
    or attributes >> 28 == unix_folder
    or (attributes & dos_folder_flag) != 0
  attributes >> 28 != unix_link and not (is_marked_as_folder and size == 0)
}

// An entry's packed bytes come after a header of its own.
pub fn find_packed(file: io.File, entry: Entry) -> Span {
  header = read(file, entry.header_at, header_size)
  if header.load_le32(0) != header_mark { fail Damaged {} }
  at = Size.of(entry.header_at + header_size + header.load_le16(26) + header.load_le16(28))
    else fail Damaged {}
  Span { at, size: entry.packed_size }
}

// Each of these that's too large for the record is in its zip64 field, in this order.
fn sizes_and_offset(record: [u8], extra: [u8]) -> (Size, Size, Size) {
  require record.size == record_size

  var wide = cursor.new(zip64_numbers(extra))
  size = widened(record.load_le32(24), edit wide)
  packed_size = widened(record.load_le32(20), edit wide)
  (size, packed_size, widened(record.load_le32(42), edit wide))
}

fn widened(number: u32, edit wide: cursor.Cursor) -> Size {
  if number != see_zip64 { return number }
  Size.of(wide.le64()) else fail Damaged {}
}

// Returns nothing if there's no such field. Some programs pad the fields with a few bytes.
fn zip64_numbers(extra: [u8]) -> [u8] {
  var rest = extra[..]
  while rest.le16(2) is some(size) and rest.slice(4, 4 + Int(size)) is some(field) {
    if rest.le16(0) == zip64_field { return field }
    rest = rest[4 + field.size..]
  }

  []
}
