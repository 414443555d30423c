// Writes zip archives, for the other tests.
import crc
import gzip
import time

// The choices that differ from one program to another. One that `is_streamed` puts each entry's
// checksum and sizes after its data.
pub data Layout {
  is_stored: Bool = false,
  is_streamed: Bool = false,
  is_zip64: Bool = false,
  comment: Comment = [],
}

pub type Comment = List<u8> where it.size <= 65_535

const see_zip64 = 0xFFFF_FFFF

// Each entry is a name and its contents.
pub fn zipped(at: Moment, entries: [(Text, List<u8>)], layout: Layout = Layout {}) -> List<u8> {
  var file = List<u8>(), directory = List<u8>()
  (flags, method) = (if layout.is_streamed { 8 } else { 0 }, if layout.is_stored { 0 } else { 8 })
  start = le(2, [45, flags, method]) + dos_time(at)
  for (name, contents) in entries {
    packed = if layout.is_stored { copy contents } else { gzip.compress(contents, :raw) }
    checksum = Int(crc.crc32(0, contents))

    var numbers = [packed.size, contents.size, file.size], extra = le(2, [0xCAFE, 2, 0])
    if layout.is_zip64 {
      extra += le(2, [1, 24]) + le(8, [contents.size, packed.size, file.size])
      numbers = [see_zip64; 3]
    }

    directory += mark(1) + le(2, [45]) + start + le(4, [checksum, numbers[0], numbers[1]])
    directory += le(2, [name.size, extra.size, 4, 0, 0]) + le(4, [0, numbers[2]])
    directory += concat([name, extra, "note"])

    totals = le(4, [checksum, packed.size, contents.size])
    file += mark(3) + start + if layout.is_streamed { le(4, [0, 0, 0]) } else { copy totals }
    file += concat([le(2, [name.size, 4]), name, le(2, [0xCAFE, 0]), packed])
    if layout.is_streamed { file += mark(7) + totals }
  }

  file + directory + ending(entries.size, file.size, directory.size, layout)
}

fn ending(count: Int, directory_at: Int, directory_size: Int, layout: Layout) -> List<u8> {
  comment = le(2, [layout.comment.size]) + layout.comment
  if not layout.is_zip64 {
    return mark(5) + le(2, [0, 0, count, count]) + le(4, [directory_size, directory_at]) + comment
  }

  record = concat(["PK", le(1, [6, 6]), le(8, [44]), le(2, [45, 45]), le(4, [0, 0])])
    + le(8, [count, count, directory_size, directory_at])
  locator = mark(6) + le(4, [0]) + le(8, [directory_at + directory_size]) + le(4, [1])
  record + locator + mark(5) + le(2, [0, 0]) + le(4, [see_zip64; 3]) + comment
}

// Most of a zip's records begin with PK and two consecutive numbers.
pub fn mark(first: Int) -> List<u8> { concat(["PK", le(1, [first, first + 1])]) }

// Writes each number in this many bytes, lowest first.
pub fn le(width: Size, numbers: [Int]) -> List<u8> {
  numbers.flat_map(number => List.filled_by(width, at => u8.wrap(number >> (8 * at))))
}

fn dos_time(at: Moment) -> List<u8> {
  (date, clock) = (time.date(at), time.time_of_day(at))
  le(2, [clock.hour * 2_048 + clock.minute * 32 + clock.second / 2])
    + le(2, [(date.year - 1_980) * 512 + date.month * 32 + date.day])
}
