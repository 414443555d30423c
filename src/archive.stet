// Measures what's inside a gzip file. It's unpacked a chunk at a time, and never held in memory.
import error
import gzip
import io
import tasks
import ./profile { Meter, Profile }

const max_contents_bytes = 1 << 30

const gzip_mark: [u8] = [0x1F, 0x8B]

// Returns none if the file isn't an archive, or can't be unpacked whole. A disk that fails says
// nothing about the file, so that's still a failure.
pub fn measure_contents(file: io.File, max_bytes: Size = max_contents_bytes) -> Profile? {
  mark = try file.read_exact(0, 2)
  if mark != gzip_mark { return none }

  var meter = Meter.new()
  add_gzip(file, max_bytes, edit meter) catch gzip.Error(_) { return none }
  meter.finish()
}

fn add_gzip(file: io.File, max_bytes: Size, edit meter: Meter) {
  var unpacker = gzip.Decompressor.new(:gzip, max_bytes), at: Size = 0
  while unpacker.next(() => {
    take_turns()
    file.next_at(edit at)
  }) is some(chunk) {
    meter.add(chunk)
    take_turns()
  }
}

// Lets other requests run. Much input can give little output, or the reverse, so both call this.
fn take_turns() {
  if not tasks.yield_now() { fail error.unavailable("the upload was canceled") }
}
