import xxh
import ./samples { noise, numbers, numbers_of_size, profile_of, profile_of_files }

// The size, variety, empty files, and then hashes of the groups, the middle and the files.
fn summary(profile: Profile) -> Text {
  groups = profile.groups.flat_map(it => concat([it.smallest.be_bytes(), it.sum.be_bytes()]))
  hashes = [some(xxh.xxh64(groups)), profile.middle_hash, profile.files_hash].map(
    hash => (hash else panic("it was just measured")).hex(16)
  )
  empty_files = profile.empty_files else panic("it was just measured")
  "{profile.size} {profile.variety} {empty_files} {hashes.join(" ")}"
}

// Profiles are saved, so these may never change.
test "contents measure just as they did for the backups that are stored" {
  plain = [0, 1, 2_047, 2_048, 100_000].map(size => profile_of(numbers_of_size(size)))
  archive = profile_of_files([numbers(1, 100), [], numbers(101, 2_000)])
  expect (plain + [archive]).map(summary) == [
    "0 0 0 ba41b166042a0c6c ef46db3751d8e999 0000000000000000",
    "1 0 0 dc278aaa342f943e b7b41276360564d4 b7b41276360564d4",
    "2047 40 0 8187799ad83c81b5 2fb0202aaa2d4161 2fb0202aaa2d4161",
    "2048 40 0 d3fa67ef0446d850 0ddda3be9c1f527e 2e0941f8b1c60662",
    "100000 42 0 6b86a029d1a5c402 f974409409dacf5b 0ffd6a73f7766e1c",
    "8893 41 1 8549805510dec549 ca82cec6b029fd64 da235a684635cbe3",
  ]
}

test "a profile doesn't depend on how the file was split up" (chunks: List<List<u8>>) {
  var meter = Meter.new(), whole = List<u8>()
  for chunk in chunks {
    meter.add(chunk)
    whole.extend(chunk)
  }

  profile = meter.finish()
  expect profile == profile_of(whole) and profile.size == whole.size
  expect profile.shared_blocks(profile) == 100
}

type LongFile = Int where 2_048 <= it <= 3_000
type ChunkSize = Int where 1 <= it <= 600

test "a long file's profile doesn't depend on its chunks either" (size: LongFile, step: ChunkSize) {
  var meter = Meter.new()
  for chunk in noise(size).chunks(step) { meter.add(chunk) }
  expect meter.finish() == profile_of(noise(size))
}

test "variety is the entropy of the bytes, out of 8 bits" {
  expect profile_of("").variety == 0
  expect profile_of("aaaa").variety == 0
  expect profile_of("abcd").variety == 25
  expect profile_of("aaab").variety == 10
  expect profile_of(List.filled_by(256, byte => u8(byte))).variety == 100
}
