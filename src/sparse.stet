// A sparse file is stored without its holes, which are runs of zeros, and with a map of where the
// stored runs go. GNU tar writes one if it's given `--sparse`, and bsdtar does by default.
must only panic explicitly

import ./input { Damaged, Input, Sink, take_turns }

// Holes come in whole blocks of 512 bytes, so no sound tar of 1 GiB has more runs than this. It
// keeps a forged map from filling the memory.
const max_runs = 1 << 21

const zeros: [u8] = [0; 65_536]

// `numbers` has each run's offset, and then its size.
pub type SparseMap { numbers: List<Size> = [] }

pub fn SparseMap.new() -> SparseMap { SparseMap {} }

pub fn SparseMap.push(edit self, number: Size) {
  if @numbers.size >= 2 * max_runs { fail Damaged {} }
  @numbers.push(number)
}

// Gives `add` the file's `file_size` bytes, of which `stored_size` come from the input.
pub fn SparseMap.expand(self, edit input: Input, stored_size: Size, file_size: Size, add: Sink) {
  var unread = stored_size, done: Size = 0
  for run in @numbers.chunks(2) {
    [at, size] = run else fail Damaged {}
    if at < done or at + size > file_size or size > unread { fail Damaged {} }
    add_hole(at - done, add)
    input.pass(size, add)
    unread -= size
    done = at + size
  }

  if unread > 0 { fail Damaged {} }
  add_hole(file_size - done, add)
}

fn add_hole(size: Int, add: Sink) {
  for at in 0..size by zeros.size {
    take_turns()
    add(zeros.first_items(size - at))
  }
}
