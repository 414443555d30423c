import xxh
import ./samples {
  bookings, is_exact_repeat, json_book, noise, numbers, numbers_of_size, profile_of,
  profile_of_files, shuffled, stamped,
}

// The size, variety, empty files, and then hashes of the groups, the middle and the files.
fn summary(profile: Profile) -> Text {
  groups = profile.groups.flat_map(it => concat([it.smallest.be_bytes(), it.sum.be_bytes()]))
  hashes = [some(xxh.xxh64(groups)), profile.middle_hash, profile.files_hash].map(
    hash => (hash else panic("it was just measured")).hex(16)
  )
  empty_files = profile.empty_files else panic("it was just measured")
  "{profile.size} {profile.variety} {empty_files} {hashes.join(" ")}"
}

// Profiles are saved, so these may never change.
test "contents measure just as they did for the backups that are stored" {
  plain = [0, 1, 2_047, 2_048, 100_000].map(size => profile_of(numbers_of_size(size)))
  archive = profile_of_files([numbers(1, 100), [], numbers(101, 2_000)])
  expect (plain + [archive]).map(summary) == [
    "0 0 0 ba41b166042a0c6c ef46db3751d8e999 0000000000000000",
    "1 0 0 dc278aaa342f943e b7b41276360564d4 b7b41276360564d4",
    "2047 40 0 8187799ad83c81b5 2fb0202aaa2d4161 2fb0202aaa2d4161",
    "2048 40 0 d3fa67ef0446d850 0ddda3be9c1f527e 2e0941f8b1c60662",
    "100000 42 0 6b86a029d1a5c402 f974409409dacf5b 0ffd6a73f7766e1c",
    "8893 41 1 8549805510dec549 ca82cec6b029fd64 da235a684635cbe3",
  ]
}

test "a profile doesn't depend on how the file was split up" (chunks: List<List<u8>>) {
  var meter = Meter.new(), whole = List<u8>()
  for chunk in chunks {
    meter.add(chunk)
    whole.extend(chunk)
  }

  profile = meter.finish()
  expect profile == profile_of(whole) and profile.size == whole.size
  expect profile.shared_blocks(profile) == 100
}

type LongFile = Int where 2_048 <= it <= 3_000
type ChunkSize = Int where 1 <= it <= 600

test "a long file's profile doesn't depend on its chunks either" (size: LongFile, step: ChunkSize) {
  var meter = Meter.new()
  for chunk in noise(size).chunks(step) { meter.add(chunk) }
  expect meter.finish() == profile_of(noise(size))
}

test "a change is overlooked only at the ends of a file of 2,048 bytes or more" {
  size = each(2_047, 2_048)
  at = each(0, 255, 256, 1_000, size - 257, size - 256, size - 1)
  var edited = noise(size)
  edited[at] ^= 1
  is_overlooked = size == 2_048 and (at < 256 or at >= size - 256)
  expect (profile_of(edited).changed_groups(profile_of(noise(size))) == 0) == is_overlooked
}

type Slot = free | ann | bo
type Slots = List<Slot> where it.size <= 12

// Each slot is far from the next, so moving one changes no block.
fn book_of(slots: [Slot]) -> List<u8> {
  slots.flat_map(slot => concat([noise(150, 1), slot.name, noise(150, 2)]))
}

test "however its records are moved or changed, only an exact repeat has no changed group" (
  slots: Slots,
  changes: List<(Size, Slot)>,
  seed: u64,
) {
  var changed = copy slots
  for (at, slot) in changes.first_items(slots.size) { changed[at % slots.size] = slot }

  for other in [shuffled(slots, seed), changed] {
    (was, now) = (book_of(slots), book_of(other))
    expect profile_of(now).repeats(profile_of(was)) == is_exact_repeat(now, was)
    expect (profile_of(now).changed_groups(profile_of(was)) == 0) == is_exact_repeat(now, was)
  }
}

test "a date of another length is a change" {
  expect not profile_of(stamped(9, bookings(9))).repeats(profile_of(stamped(10, bookings(9))))
}

test "a move is a change from a book that was measured without its middle" {
  earlier = Profile { ..profile_of(json_book(15, 3)), middle_hash: none }
  moved = profile_of(json_book(15, 7))
  expect moved.groups == earlier.groups and moved.changed_groups(earlier) == 1
  expect not profile_of(json_book(15, 3).reversed()).repeats(earlier)
}

test "variety is the entropy of the bytes, out of 8 bits" {
  expect profile_of("").variety == 0
  expect profile_of("aaaa").variety == 0
  expect profile_of("abcd").variety == 25
  expect profile_of("aaab").variety == 10
  expect profile_of(List.filled_by(256, byte => u8(byte))).variety == 100
}

test "shared blocks follow the share of the contents that's in both files" {
  whole = noise(400_000)
  percent = each(0, 10, 50, 90)
  part = profile_of(whole[whole.size - whole.size * percent / 100..])
  expect (part.shared_blocks(profile_of(whole)) - percent).abs() <= 6
}

test "files of the same format but other contents share few blocks" {
  expect profile_of(bookings(100, 1)).shared_blocks(profile_of(bookings(100, 2))) <= 5
}

test "one changed byte is noticed, wherever it is between a large file's ends" {
  original = noise(1_000_000)
  var edited = copy original
  edited[each(256, 499_999, 999_743)] ^= 1
  expect 1 <= profile_of(edited).changed_groups(profile_of(original)) <= 4
}

test "a new time stamp changes far fewer groups than a day's bookings" {
  monday = profile_of(stamped(9, bookings(500)))
  expect 1 <= profile_of(stamped(10, bookings(500))).changed_groups(monday) <= 2
  expect profile_of(stamped(10, bookings(501))).changed_groups(monday) >= 10
}
