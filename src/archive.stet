// Measures what's inside a gzip file or a zip archive. It's unpacked a chunk at a time, and never
// held in memory.
must only panic explicitly

import crc
import error
import gzip
import io
import tasks
import ./profile { Meter, Profile }
import ./zip { Span, Unreadable }

const max_contents_bytes = 1 << 30
const chunk_size = 65_536

const gzip_mark: [u8] = [0x1F, 0x8B]

type Sink = fn([u8]) fails Unreadable

// Returns none if the file isn't an archive, or can't be unpacked whole. A disk that fails says
// nothing about the file, so that's still a failure.
pub fn measure_contents(file: io.File, max_bytes: Size = max_contents_bytes) -> Profile? {
  mark = try file.read_exact(0, 2)
  var meter = Meter.new()
  if mark == gzip_mark {
    whole = Span { at: 0, size: file.size() }
    inflate(file, whole, :gzip, max_bytes, chunk => meter.add(chunk)) catch Unreadable(_) {
      return none
    }
  } else if mark == "PK".bytes {
    unzip(file, max_bytes, chunk => meter.add(chunk)) catch Unreadable(_) { return none }
  } else {
    return none
  }

  meter.finish()
}

fn unzip(file: io.File, max_bytes: Size, add: fn([u8])) {
  var room: Int = max_bytes
  zip.each_entry(file, entry => {
    room -= entry.size
    if room < 0 { fail Unreadable {} }

    var left = entry.size, checksum: u32 = 0
    unpack_entry(file, entry, chunk => {
      left = Size.of(left - chunk.size) else fail Unreadable {}
      checksum = crc.crc32(checksum, chunk)
      add(chunk)
    })

    if left > 0 or checksum != entry.checksum { fail Unreadable {} }
  })
}

fn unpack_entry(file: io.File, entry: zip.Entry, add: Sink) {
  if entry.is_deflated { return inflate(file, entry.packed, :raw, entry.size, add) }
  var unread = entry.packed
  while next_chunk(file, edit unread) is some(chunk) { add(chunk) }
}

fn inflate(file: io.File, packed: Span, format: gzip.Format, max_bytes: Size, add: Sink) {
  var inflater = gzip.Decompressor.new(format, max_bytes), unread = packed
  loop {
    chunk = inflater.next(() => next_chunk(file, edit unread)) catch gzip.Error(_) {
      fail Unreadable {}
    }

    add(chunk else return)
    take_turns()
  }
}

fn next_chunk(file: io.File, edit unread: Span) -> List<u8>? {
  take_turns()
  if unread.size == 0 { return none }
  chunk = zip.read(file, unread.at, min(unread.size, chunk_size))
  at = Size.of(unread.at + chunk.size) else panic("the file has bytes up to there")
  unread = Span { at, size: unread.size - chunk.size }
  chunk
}

// Lets other requests run. Much input can give little output, or the reverse, so both call this.
fn take_turns() {
  if not tasks.yield_now() { fail error.unavailable("the upload was canceled") }
}
