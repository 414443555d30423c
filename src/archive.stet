// Measures what's inside a gzip file, a zip or a tar, or finds that it's damaged. It's unpacked a
// chunk at a time, and never held in memory.
must only panic explicitly

import crc
import io
import ./input { Damaged, Input, Span, Unsupported, take_turns }
import ./meter { Meter }
import ./profile { Profile }
import ./tar
import ./zip

const max_contents_bytes = 1 << 30

const gzip_mark: [u8] = [0x1F, 0x8B, 8]
const zip_mark: [u8] = ['P', 'K', 3, 4]

// A file is `opaque` if it isn't an archive, or has a password, another method or too much in it.
pub type Contents = unpacked(Profile) | opaque | damaged

// A disk that fails says nothing about the file, so that's still a failure.
pub fn measure_contents(file: io.File, max_bytes: Size = max_contents_bytes) -> Contents {
  start = file.read_exact(0, min(file.size(), tar.telling_size)) else panic("the file is that long")
  format = format_of(start) else return :opaque

  var output = Output { meter: Meter.new(), room: max_bytes }
  unpack(file, format, max_bytes, edit output) catch e {
    match e {
      Damaged(_) => return if format is :possible_zip { :opaque } else { :damaged }
      Unsupported(_) => return :opaque
      else => fail e
    }
  }

  :unpacked((take output.meter).finish())
}

// A zip with no entries has just the "PK" of its mark. So may any text, so a `possible_zip` is an
// archive only if it unpacks.
type Format = tar | gzip | zip | possible_zip

// Returns none if a file that begins like this isn't an archive.
fn format_of(start: [u8]) -> Format? {
  // A tar begins with a name, which may look like the mark of another format.
  if tar.has_sound_header(start) or tar.has_no_entries(start) { return :tar }
  if start.starts_with(gzip_mark) { return :gzip }
  if start.starts_with(zip_mark) { return :zip }

  // With a tar's mark it's an archive of some kind, even if it turns out to be a damaged one.
  match (start.starts_with("PK"), tar.is_start(start)) {
    (true, true) => :zip
    (true, false) => :possible_zip
    (false, true) => :tar
    (false, false) => none
  }
}

// Where the unpacked bytes go, and how many more of them may.
unique type Output { meter: Meter, room: Size }

fn Output.add(edit self, chunk: [u8]) {
  @room = Size.of(@room - chunk.size) else fail Unsupported {}
  @meter.add(chunk)
}

fn unpack(file: io.File, format: Format, max_bytes: Size, edit output: Output) {
  whole = Span { at: 0, size: file.size() }
  match format {
    :tar => {
      var input = Input.plain(file, whole)
      untar(edit input, edit output)
    }
    :gzip => gunzip(Input.inflated(file, whole, :gzip, max_bytes), edit output)
    :zip | :possible_zip => unzip(file, max_bytes, edit output)
  }
}

fn untar(edit input: Input, edit output: Output) {
  while tar.pass_next_file(edit input, chunk => output.add(chunk)) { output.meter.end_file() }
}

fn gunzip(take input: Input, edit output: Output) {
  is_tar =
    tar.is_start(input.peek(tar.block_size)) or tar.has_no_entries(input.peek(tar.telling_size))
  if not is_tar { return input.pass_rest(chunk => output.add(chunk)) }
  untar(edit input, edit output) catch Damaged(damage) {
    input.pass_rest(_ => {})  // A gzip that holds too much is opaque, whatever is in it.
    fail damage
  }
}

// One unsupported entry makes a zip opaque, whatever the others are like, so long as all of its
// directory can be read. Its size is what really comes out, since a damaged zip may claim any.
fn unzip(file: io.File, max_bytes: Size, edit output: Output) {
  var is_supported = true, is_whole = true
  zip.each_entry(file, entry => {
    take_turns()
    if not entry.is_supported { is_supported = false }
    if not is_supported { return }
    unpack_entry(file, entry, max_bytes, edit output) catch e {
      match e {
        Damaged(_) => is_whole = false
        Unsupported(_) => is_supported = false
        else => fail e
      }
    }
  })

  if not is_supported { fail Unsupported {} }
  if not is_whole { fail Damaged {} }
}

fn unpack_entry(file: io.File, entry: zip.Entry, max_bytes: Size, edit output: Output) {
  packed = zip.find_packed(file, entry)
  var input = if entry.is_deflated {
    Input.inflated(file, packed, :raw, max_bytes)
  } else {
    Input.plain(file, packed)
  }

  var left = entry.size, checksum: u32 = 0
  input.pass_rest(chunk => {
    output.add(chunk)  // This is first, so that a damaged entry's bytes count toward the limit too.
    left = Size.of(left - chunk.size) else fail Damaged {}
    checksum = crc.crc32(checksum, chunk)
  })

  if left > 0 or checksum != entry.checksum { fail Damaged {} }
  if entry.is_file { output.meter.end_file() } else { output.meter.end_entry() }
}
