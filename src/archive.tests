import file_changes
import system { FakeDisk }
import ./samples { Packing, bookings, gzipped, profile_of }

with Fs, Disk, FileInfo, FileControl = FakeDisk.new()

fn measured(bytes: [u8], max_bytes: Size = max_contents_bytes) -> Profile? {
  file = file_changes.create_unnamed(".")
  file.add(bytes)
  measure_contents(file, max_bytes)
}

test "an archive measures as its contents do" (packing: Packing, contents: List<u8>) {
  expect measured(packing.pack(1, contents)) == profile_of(contents)
}

test "an archive inside an archive isn't unpacked" (outer: Packing, inner: Packing) {
  contents = inner.pack(1, bookings(1))
  expect measured(outer.pack(1, contents)) == profile_of(contents)
}

test "other files aren't unpacked" {
  expect measured(each("", "P", "PK", "PKG,name\n", "id,client\n")) is none
}

test "the limit is on all of the contents together" (packing: Packing) {
  (contents, file) = (bookings(1), packing.pack(1, bookings(1)))
  expect measured(file, contents.size) == profile_of(contents)
  expect measured(file, contents.size - 1) is none
}

test "an archive that's cut short isn't unpacked" {
  file = gzipped(1, bookings(1))
  for size in 0..file.size { expect measured(file[..size]) is none }
}

test "damage never passes for other contents" (packing: Packing, damage: List<(Size, u8)>) {
  var file = packing.pack(1, "some bookings, and some more bookings")
  for (at, byte) in damage { file[at % file.size] = byte }
  if measured(file) is some(profile) {
    expect profile == profile_of("some bookings, and some more bookings")
  }
}

test "a gzip that fails its checksum isn't unpacked" {
  var file = gzipped(1, bookings(1))
  file[file.size - each(8, 4)] ^= 1
  expect measured(file) is none
}

test "only zeros may follow an archive" (packing: Packing) {
  file = packing.pack(1, "bookings")
  expect measured(file + List.filled(10_240, u8(0))) == profile_of("bookings")
  expect measured(concat([file, "more bookings"])) is none
}
