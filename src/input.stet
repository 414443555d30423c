// Reads a run of a file's bytes in order, inflating them if they're packed. It holds about one
// chunk at a time, and lets other requests run between chunks.
must only panic explicitly

import error
import gzip
import io
import streams
import tasks

const chunk_size = 65_536

// The archive can't be unpacked whole.
pub data Damaged {}

// The archive has a password, another method or too much in it, none of which is damage.
pub data Unsupported {}

pub type Sink = fn([u8]) fails Damaged | Unsupported

// A run of a file's bytes.
pub data Span { at: Size, size: Size }

pub fn Span.end(self) -> Int { @at + @size }

pub unique type Input {
  file: read io.File,
  unread: Span,
  inflater: gzip.Decompressor? = none,
  buffer: streams.Buffer = streams.Buffer.new(),
}

pub fn Input.plain(file: io.File, span: Span) -> Input { Input { file, unread: span } }

pub fn Input.inflated(file: io.File, span: Span, format: gzip.Format, max_bytes: Size) -> Input {
  Input { file, unread: span, inflater: gzip.Decompressor.new(format, max_bytes) }
}

// Returns the next `size` bytes, or all that are left, and doesn't move past them.
pub fn Input.peek(edit self, size: Size) -> List<u8> {
  @fill(size)
  copy @buffer.buffered().first_items(size)
}

// Gives `add` the next `size` bytes, and fails if there aren't that many.
pub fn Input.pass(edit self, size: Size, add: Sink) {
  var left: Int = size
  while left > 0 {
    @fill(1)
    if @buffer.is_empty() { fail Damaged {} }
    chunk = @buffer.read(min(left, @buffer.size()))
    left -= chunk.size
    add(chunk)
  }
}

pub fn Input.pass_rest(edit self, add: Sink) {
  add(@buffer.read(@buffer.size()))
  while @fetch() is some(chunk) { add(chunk) }
}

pub fn Input.take_bytes(edit self, size: Size) -> List<u8> {
  claim if succeeds { result.size == size }

  @fill(size)
  if @buffer.size() < size { fail Damaged {} }
  copy @buffer.read(size)
}

pub fn Input.peek_byte(edit self) -> u8 {
  @fill(1)
  @buffer.buffered().first() else fail Damaged {}
}

pub fn Input.skip(edit self, size: Size) {
  @pass(size, _ => {})
}

// Moves past these bytes if they come next.
pub fn Input.skip_prefix(edit self, bytes: [u8]) -> Bool {
  @fill(bytes.size)
  if not @buffer.buffered().starts_with(bytes) { return false }
  @buffer.skip(bytes.size)
  true
}

// How many bytes have been moved past, until `pass_rest` is called.
pub fn Input.position(self) -> Size { @buffer.position() }

fn Input.fill(edit self, size: Size) {
  while @buffer.size() < size and @fetch() is some(chunk) { @buffer.push(chunk) }
}

fn Input.fetch(edit self) -> List<u8>? {
  take_turns()
  edit inflater = @inflater else return next_chunk(@file, edit @unread)
  inflater.next(() => next_chunk(@file, edit @unread)) catch gzip.Error(why) {
    if why is :too_big { fail Unsupported {} }
    fail Damaged {}
  }
}

fn next_chunk(file: io.File, edit unread: Span) -> List<u8>? {
  take_turns()
  if unread.size == 0 { return none }
  chunk = read(file, unread.at, min(unread.size, chunk_size))
  at = Size.of(unread.at + chunk.size) else panic("the file has bytes up to there")
  unread = Span { at, size: unread.size - chunk.size }
  chunk
}

pub fn read(file: io.File, at: Int, size: Int) -> List<u8> {
  claim if succeeds { result.size == size }

  file.read_exact(at, size) else fail Damaged {}
}

// Lets other requests run. Much input can give little output, or the reverse, so both call this.
pub fn take_turns() {
  if not tasks.yield_now() { fail error.unavailable("the upload was canceled") }
}
