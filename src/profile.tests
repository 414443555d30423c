import ./samples {
  bookings, is_exact_repeat, json_book, noise, numbers, numbers_of_size, profile_of,
  profile_of_files, shuffled, stamped,
}

test "a change is overlooked only at the ends of a file of 2,048 bytes or more" {
  size = each(2_047, 2_048)
  at = each(0, 255, 256, 1_000, size - 257, size - 256, size - 1)
  var edited = noise(size)
  edited[at] ^= 1
  is_overlooked = size == 2_048 and (at < 256 or at >= size - 256)
  expect (profile_of(edited).changed_groups(profile_of(noise(size))) == 0) == is_overlooked
}

type Slot = free | ann | bo
type Slots = List<Slot> where it.size <= 12

// Each slot is far from the next, so moving one changes no block.
fn book_of(slots: [Slot]) -> List<u8> {
  slots.flat_map(slot => concat([noise(150, 1), slot.name, noise(150, 2)]))
}

test "however its records are moved or changed, only an exact repeat has no changed group" (
  slots: Slots,
  changes: List<(Size, Slot)>,
  seed: u64,
) {
  var changed = copy slots
  for (at, slot) in changes.first_items(slots.size) { changed[at % slots.size] = slot }

  for other in [shuffled(slots, seed), changed] {
    (was, now) = (book_of(slots), book_of(other))
    expect profile_of(now).repeats(profile_of(was)) == is_exact_repeat(now, was)
    expect (profile_of(now).changed_groups(profile_of(was)) == 0) == is_exact_repeat(now, was)
  }
}

test "a date of another length is a change" {
  expect not profile_of(stamped(9, bookings(9))).repeats(profile_of(stamped(10, bookings(9))))
}

test "a move is a change from a book that was measured without its middle" {
  earlier = Profile { ..profile_of(json_book(15, 3)), middle_hash: none }
  moved = profile_of(json_book(15, 7))
  expect moved.groups == earlier.groups and moved.changed_groups(earlier) == 1
  expect not profile_of(json_book(15, 3).reversed()).repeats(earlier)
}

test "shared blocks follow the share of the contents that's in both files" {
  whole = noise(400_000)
  percent = each(0, 10, 50, 90)
  part = profile_of(whole[whole.size - whole.size * percent / 100..])
  expect (part.shared_blocks(profile_of(whole)) - percent).abs() <= 6
}

test "files of the same format but other contents share few blocks" {
  expect profile_of(bookings(100, 1)).shared_blocks(profile_of(bookings(100, 2))) <= 5
}

test "one changed byte is noticed, wherever it is between a large file's ends" {
  original = noise(1_000_000)
  var edited = copy original
  edited[each(256, 499_999, 999_743)] ^= 1
  expect 1 <= profile_of(edited).changed_groups(profile_of(original)) <= 4
}

test "a new time stamp changes far fewer groups than a day's bookings" {
  monday = profile_of(stamped(9, bookings(500)))
  expect 1 <= profile_of(stamped(10, bookings(500))).changed_groups(monday) <= 2
  expect profile_of(stamped(10, bookings(501))).changed_groups(monday) >= 10
}
