import file_changes
import gzip
import system { FakeDisk }
import ./input { Span }
import ./packings { Packing }
import ./samples { noise, numbers, time_of }
import ./tar_writer { TarLayout, pax_record, tarred, with_header, write_field, zeros }

with Fs, Disk, FileInfo, FileControl = FakeDisk.new()

// The files' bytes, joined, or none if the tar is damaged.
fn untarred(bytes: [u8]) -> List<u8>? {
  file = file_changes.create_unnamed(".")
  file.add(bytes)
  var input = Input.plain(file, Span { at: 0, size: bytes.size }), contents = List<u8>()
  loop {
    has_more = pass_next_file(edit input, chunk => contents.extend(chunk)) catch Damaged(_) {
      return none
    }

    if not has_more { return contents }
  }
}

fn tar_of(contents: [u8], layout: TarLayout = TarLayout { is_padded: false }) -> List<u8> {
  tarred(time_of(1), [:file("bookings.csv", copy contents)], layout)
}

// GNU tar made these, from the numbers 1 to 200 in two files, among folders and links.
const gzipped_tars = embed "sample_tars/"

test "another program's tars are unpacked" {
  tar = gzip.decompress(gzipped_tars[each(0..gzipped_tars.size)].1, max_output: 1 << 20)
  expect has_sound_header(tar[..block_size]) and untarred(tar) == numbers(1, 200)
}

test "a file may end anywhere in a block or a chunk" {
  contents = noise(each(0, 1, 511, 512, 513, 65_023, 65_024, 65_025, 200_000))
  expect untarred(tar_of(contents)) == contents
}

test "a file of zeros doesn't end the tar" { expect untarred(tar_of(zeros(2_048))) == zeros(2_048) }

test "a tar is whole only with both of its closing blocks" (
  packing: Packing,
  layout: TarLayout,
  cut: Size,
) {
  tar = packing.as_tar(TarLayout { ..layout, is_padded: false }).pack(1, [copy "bookings".bytes])
  expect untarred(tar[..cut % tar.size]) is none and untarred(tar[..tar.size - 1]) is none
  for size in 0..tar.size by block_size { expect untarred(tar[..size]) is none }
  expect untarred(tar) == copy "bookings".bytes
}

test "a header that has become zeros doesn't hide the entries after it" {
  var tar = tarred(time_of(1), [:file("a", [1]), :file("b", [2]), :file("c", [3])])
  for at in 1_024..each(1_536, 2_048) { tar[at] = 0 }
  expect untarred(tar) is none
}

test "a header's checksum covers all of it" {
  tar = tar_of("bookings")
  for at in 0..block_size {
    var changed = copy tar
    changed[at] ^= 1

    // The last byte of the checksum's own field is just a space.
    if at != 155 { expect untarred(changed) is none }
  }
}

test "a checksum may be a sum of signed bytes" {
  var tar = tarred(time_of(1), [:file("é", [1])])
  unsigned = tar[148..154].parse_digits(8) else panic("it's in octal")
  tar[148..154].copy_from((unsigned - 2 * 256).to_radix(8, 6))
  expect untarred(tar) == [1]
}

test "old and unknown kinds of entry are regular files" {
  var tar = tar_of("bookings")
  write_field(edit tar, kind_at, [each(0, '7', 'Z')])
  expect untarred(tar) == copy "bookings".bytes
}

test "a folder or a link has no data, even if it states a size" {
  var tar = tarred(time_of(1), [each(:folder("a"), :hard_link("a")), :file("b", [2])])
  write_field(edit tar, 124, "00000010000")
  expect untarred(tar) == [2]
}

test "a size that's wrong or makes no sense is damage" {
  var tar = tar_of("bookings")
  size = each(
    copy "77777777777".bytes,
    copy "0000000009".bytes,
    List.filled(12, u8(0xFF)),
    concat([[0x80], List.filled(11, u8(0xFF))]),
  )
  write_field(edit tar, 124, size)
  expect untarred(tar) is none
}

fn after_records(records: Str) -> List<u8>? {
  untarred(with_header(time_of(1), 'x', records, :pax) + tar_of("bookings"))
}

test "a pax record may be long, and its value can't pass for another record" {
  value = each("x".repeat(200_000), "\n{pax_record("size", "4")}")
  expect after_records(pax_record("comment", value)) == copy "bookings".bytes
  expect after_records(pax_record("size", "4")) == copy "book".bytes
}

test "a pax record that makes no sense is damage" {
  records =
    each("0 ", "1 a=b\n", "7 a=b\n", "6 a=bc", "a=b\n", "9 size=x\n", "{"9".repeat(30)} a=b\n")
  expect after_records(records) is none
}

// GNU tar made these in each of its four ways, from this database and then the numbers 1 to 200.
const gzipped_sparse_tars = embed "sample_sparse_tars/"

fn sparse_database() -> List<u8> {
  var bytes = zeros(400_000)
  for row in 0..30 {
    (at, text) = (8_192 * row + 4_096, "row {row}\n")
    bytes[at..at + text.size].copy_from(text)
  }

  bytes
}

test "a sparse file has its holes" {
  gzipped = gzipped_sparse_tars[each(0..gzipped_sparse_tars.size)].1
  tar = gzip.decompress(gzipped, max_output: 1 << 20)
  expect tar.size < 200_000 and untarred(tar) == sparse_database() + numbers(1, 200)
}

fn with_map(real_size: Size, map: Str) -> List<u8>? {
  after_records(pax_record("GNU.sparse.size", "{real_size}") + pax_record("GNU.sparse.map", map))
}

test "a sparse file's map has to place each stored byte once, inside the file" {
  expect with_map(12, "1,4,7,4") == concat([zeros(1), "book", zeros(2), "ings", zeros(1)])
  expect with_map(12, each("1,4", "1,4,7", "1,4,7,5", "1,4,4,4", "7,4,1,4", "1,4,9,4")) is none
}

test "a map that's longer than any sound one isn't held in memory" {
  runs = each(1 << 21, (1 << 21) + 1)
  expect (with_map(8, "0,0,".repeat(runs - 1) + "0,8") is none) == (runs > 1 << 21)
}
