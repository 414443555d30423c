import ./samples { bookings, noise, profile_of, stamped }

test "a profile doesn't depend on how the file was split up" (chunks: List<List<u8>>) {
  var meter = Meter.new(), whole = List<u8>()
  for chunk in chunks {
    meter.add(chunk)
    whole.extend(chunk)
  }

  profile = meter.finish()
  expect profile == profile_of(whole) and profile.size == whole.size
  expect profile.shared_blocks(profile) == 100
}

test "variety is the entropy of the bytes, out of 8 bits" {
  expect profile_of("").variety == 0
  expect profile_of("aaaa").variety == 0
  expect profile_of("abcd").variety == 25
  expect profile_of("aaab").variety == 10
  expect profile_of(List.filled_by(256, byte => u8(byte))).variety == 100
}

test "shared blocks follow the share of the contents that's in both files" {
  whole = noise(400_000)
  percent = each(0, 10, 50, 90)
  part = profile_of(whole[whole.size - whole.size * percent / 100..])
  expect (part.shared_blocks(profile_of(whole)) - percent).abs() <= 6
}

test "files of the same format but other contents share few blocks" {
  expect profile_of(bookings(100, 1)).shared_blocks(profile_of(bookings(100, 2))) <= 5
}

test "one changed byte is noticed, wherever it is in a large file" {
  original = noise(1_000_000)
  var edited = copy original
  edited[each(0, 499_999, 999_999)] ^= 1
  expect 1 <= profile_of(edited).changed_groups(profile_of(original)) <= 4
}

test "a new time stamp changes far fewer groups than a day's bookings" {
  monday = profile_of(stamped(9, bookings(500)))
  expect 1 <= profile_of(stamped(10, bookings(500))).changed_groups(monday) <= 2
  expect profile_of(stamped(10, bookings(501))).changed_groups(monday) >= 10
}
