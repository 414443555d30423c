// Measures what's inside a gzip file, a zip or a tar. It's unpacked a chunk at a time, and never
// held in memory.
must only panic explicitly

import crc
import io
import ./input { Input, Sink, Span, Unreadable }
import ./profile { Meter, Profile }
import ./tar
import ./zip

const max_contents_bytes = 1 << 30

const gzip_mark: [u8] = [0x1F, 0x8B]

// Returns none if the file isn't an archive, or can't be unpacked whole. A disk that fails says
// nothing about the file, so that's still a failure.
pub fn measure_contents(file: io.File, max_bytes: Size = max_contents_bytes) -> Profile? {
  var meter = Meter.new(), room: Int = max_bytes
  unpack(file, max_bytes, chunk => {
    room = Size.of(room - chunk.size) else fail Unreadable {}
    meter.add(chunk)
  }) catch Unreadable(_) {
    return none
  }

  meter.finish()
}

fn unpack(file: io.File, max_bytes: Size, add: Sink) {
  whole = Span { at: 0, size: file.size() }
  var input = Input.plain(file, whole)
  start = input.peek(tar.block_size)

  // A tar begins with a name, which may look like the mark of another format.
  if tar.is_header(start) {
    tar.unpack(edit input, add)
  } else if start.starts_with(gzip_mark) {
    gunzip(Input.inflated(file, whole, :gzip, max_bytes), add)
  } else if start.starts_with("PK") {
    unzip(file, max_bytes, add)
  } else {
    fail Unreadable {}
  }
}

fn gunzip(take input: Input, add: Sink) {
  start = input.peek(tar.block_size)
  if tar.has_mark(start) or tar.is_header(start) {
    tar.unpack(edit input, add)
  } else {
    input.pass_rest(add)
  }
}

fn unzip(file: io.File, max_bytes: Size, add: Sink) {
  var room: Int = max_bytes
  zip.each_entry(file, entry => {
    room -= entry.size
    if room < 0 { fail Unreadable {} }

    var input = if entry.is_deflated {
      Input.inflated(file, entry.packed, :raw, entry.size)
    } else {
      Input.plain(file, entry.packed)
    }

    var left = entry.size, checksum: u32 = 0
    input.pass_rest(chunk => {
      left = Size.of(left - chunk.size) else fail Unreadable {}
      checksum = crc.crc32(checksum, chunk)
      add(chunk)
    })

    if left > 0 or checksum != entry.checksum { fail Unreadable {} }
  })
}
