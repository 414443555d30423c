// Writes zip archives, for the other tests.
import crc
import gzip
import time

// Each entry is a name and its contents. They're all deflated, and dated with the same time.
pub fn zipped(at: Moment, entries: [(Text, List<u8>)]) -> List<u8> {
  var file = List<u8>(), directory = List<u8>()
  for (name, contents) in entries {
    packed = gzip.compress(contents, :raw)

    // An entry's own header and its record in the directory have these fields in common.
    fields = concat([
      le(2, [20, 0, 8]),
      dos_time(at),
      le(4, [Int(crc.crc32(0, contents)), packed.size, contents.size]),
      le(2, [name.size, 0]),
    ])

    directory += concat([
      "PK",
      le(1, [1, 2, 20, 0]),
      fields,
      le(2, [0, 0, 0]),
      le(4, [0, file.size]),
      name,
    ])
    file += concat(["PK", le(1, [3, 4]), fields, name, packed])
  }

  concat([
    file,
    directory,
    "PK",
    le(1, [5, 6]),
    le(2, [0, 0, entries.size, entries.size]),
    le(4, [directory.size, file.size]),
    le(2, [0]),
  ])
}

// Writes each number in this many bytes, lowest first.
fn le(width: Size, numbers: [Int]) -> List<u8> {
  numbers.flat_map(number => List.filled_by(width, at => u8.wrap(number >> (8 * at))))
}

fn dos_time(at: Moment) -> List<u8> {
  (date, clock) = (time.date(at), time.time_of_day(at))
  le(2, [clock.hour * 2_048 + clock.minute * 32 + clock.second / 2])
    + le(2, [(date.year - 1_980) * 512 + date.month * 32 + date.day])
}
