import file_changes
import system { FakeDisk }
import ./packings { FolderChoice, Harm, Packing, folder_packings }
import ./samples {
  bookings, cut_short, gzipped, is_exact_repeat, noise, numbers, profile_of, profile_of_files,
  shuffled, time_of, with_tables,
}
import ./tar_writer { TarLayout, tarred, write_field, zeros }
import ./zip_writer { Layout, le, mark, zipped }

with Fs, Disk, FileInfo, FileControl = FakeDisk.new()

fn measured(bytes: [u8], max_bytes: Size = max_contents_bytes) -> Contents {
  file = file_changes.create_unnamed(".")
  file.add(bytes)
  measure_contents(file, max_bytes)
}

fn unpacked_file(contents: [u8]) -> Contents { :unpacked(profile_of(contents)) }

// Where each file ends counts only in the blocks, the hash of the files and how many are empty.
fn unpacked_files(files: [List<u8>]) -> Contents {
  Profile { groups, files_hash, .. } = profile_of_files(files)
  empty_files = files.count(it => it.is_empty())
  :unpacked(Profile { ..profile_of(files.join([])), groups, files_hash, empty_files })
}

fn zip_of(contents: [u8], layout: Layout = Layout {}) -> List<u8> {
  zipped(time_of(1), [("bookings.csv", copy contents)], layout)
}

test "an archive measures as its files do" (packing: Packing, contents: List<u8>) {
  expect measured(packing.pack(1, [contents])) == unpacked_files(packing.files_out([contents]))
}

type TarEntry = file(List<u8>) | folder | link

test "a tar measures as its files do, however few it has" (
  entries: List<TarEntry>,
  layout: TarLayout,
  is_gzipped: Bool,
) {
  written = entries.map(entry => match entry {
    :file(contents) => tar_writer.Entry.file("bookings.csv", contents)
    :folder => :folder("salon")
    :link => :symbolic_link("latest")
  })

  tar = tarred(time_of(1), written, layout)
  files = entries.filter_map(entry => if entry is :file(bytes) { copy bytes } else { none })
  expect measured(if is_gzipped { gzipped(1, tar) } else { tar }) == unpacked_files(files)
}

fn Packing.profile(self, night: Int, files: [List<u8>]) -> Profile {
  :unpacked(profile) = measured(@pack(night, files)) else panic("it's a sound archive")
  profile
}

test "the order of an archive's files changes no measurement" (
  files: List<List<u8>>,
  choices: (FolderChoice, FolderChoice),
  seed: u64,
) {
  was = folder_packings[choices.0].profile(1, files)
  now = folder_packings[choices.1].profile(2, shuffled(files, seed))
  expect now.size == was.size and now.variety == was.variety and now.groups == was.groups
  expect now.repeats(was)
}

// With so few, two archives often hold the same files, or the same contents in other files.
type Table = empty | staff | prices | staff_and_prices | bookings

fn Table.bytes(self) -> List<u8> {
  match self {
    :empty => []
    :staff => noise(100, 1)
    :prices => noise(100, 2)
    :staff_and_prices => noise(100, 1) + noise(100, 2)
    :bookings => noise(2_048, 3)
  }
}

test "two archives are repeats just if they hold the same files, or the same contents" {
  packing = each(folder_packings)
  var lists: List<List<Table>> = [[]]
  for _ in 0..3 {
    lists = [List<Table>()] + lists.flat_map(list => Table.all.map(it => list + [it]))
  }

  archives = lists.map(list => {
    files = list.map(it => it.bytes())
    (packing.profile(1, files), files.filter(it => not it.is_empty()).sorted(), files.join([]))
  })

  for (a, a_files, a_contents) in archives {
    for (b, b_files, b_contents) in archives {
      expect a.repeats(b) == (a_files == b_files or is_exact_repeat(a_contents, b_contents))
    }
  }
}

test "other files of zeros aren't taken for a tar with no entries" {
  size = each(1_024, 10_240)
  file = each(zeros(size - 1), zeros(size + 1), zeros(size + 512), zeros(size - 1) + [1])
  expect measured(file) is :opaque and measured(gzipped(1, file)) == unpacked_file(file)
}

test "an archive inside an archive isn't unpacked, but for a gzip's tar" (
  outer: Packing,
  inner: Packing,
) {
  packed = inner.pack(1, [bookings(1)])
  is_gzipped_tar = outer.format is :gzip(_) and inner.format is :tar(_)
  files = if is_gzipped_tar { inner.files_out([bookings(1)]) } else { outer.files_out([packed]) }
  expect measured(outer.pack(1, [packed])) == unpacked_files(files)
}

test "other files aren't unpacked" {
  expect measured(each("", "P", "PK", "PKG,name\n", "id,client\n")) is :opaque
}

test "it takes all of a mark to make a file an archive" {
  (mark, at) = each((copy gzip_mark, 0), (copy zip_mark, 0), (copy "ustar".bytes, 257))
  before = List.filled(at, u8('x'))
  after = each([], bookings(1))
  expect measured(before + mark + after) is :damaged
  expect measured(before + cut_short(mark, 1) + after) is :opaque
  expect measured(concat(["x", before, mark, after])) is :opaque
}

test "a tar's first name can't make it pass for a zip, nor a zip's for a tar" {
  name = each("PKG/bookings.csv", "PK\u{3}\u{4}")
  expect measured(tarred(time_of(1), [:file(name, bookings(1))])) == unpacked_file(bookings(1))

  zip = zipped(time_of(1), [("{"x".repeat(226)}mustard.csv", bookings(1))])
  expect tar.is_start(zip) and measured(zip) == unpacked_file(bookings(1))
}

test "a file that begins with just PK is damaged only if it has a tar's mark too" {
  (ending, contents) = each(("ustar", Contents.damaged), ("usual", :opaque))
  expect measured(concat(["PK", "x".repeat(255), ending, bookings(1)])) == contents
}

test "the limit is on all of the contents together" (packing: Packing) {
  (contents, file) = (bookings(1), packing.pack(1, [bookings(1)]))

  // A gzip's limit is on all that it unpacks to, even if that's a tar.
  size = if packing.format is :gzipped_tar(layout, _, _) {
    packing.as_tar(layout).pack(1, [contents]).size
  } else {
    contents.size
  }

  expect measured(file, size) == unpacked_files(packing.files_out([contents]))
  expect measured(file, size - 1) is :opaque
}

test "an archive that's cut short is damaged" {
  file = each(
    gzipped(1, bookings(1)),
    zip_of(bookings(1)),
    zip_of(zip_of("inner"), Layout { is_stored: true }),
  )
  mark_size = if file.starts_with("PK") { 4 } else { 3 }
  for size in 0..file.size {
    expect measured(file[..size]) == if size < mark_size { :opaque } else { :damaged }
  }
}

test "a harmed archive is damaged" (packing: Packing, harm: Harm) {
  expect measured(packing.harm(packing.pack(1, [bookings(1)]), harm)) is :damaged
}

test "a harmed tar is damaged inside a sound gzip, unless that holds too much" (
  packing: Packing,
  layout: TarLayout,
  harm: Harm,
) {
  as_tar = packing.as_tar(layout)
  harmed = as_tar.harm(as_tar.pack(1, [bookings(1)]), harm)
  expect measured(gzipped(1, harmed), harmed.size) is :damaged
  expect measured(gzipped(1, harmed), harmed.size - 1) is :opaque
}

const some_bookings = "some bookings, and some more bookings"

// Whatever still unpacks after this damage has the contents that were packed.
fn expect_own_contents_or_none(packing: Packing, damage: [(Size, u8)]) {
  sent = [copy some_bookings.bytes]
  (sound, files) = (packing.pack(1, sent), packing.files_out(sent))
  var file = copy sound
  for (at, byte) in damage { file[at % file.size] = byte }
  :unpacked(profile) = measured(file) else return

  // A zip's attributes have no checksum, and a file that they now call a link is left out of the
  // hash of its files.
  var still_files = List<List<u8>>()
  for at, contents in files {
    is_link = packing.format is :zip(_) and file[record_positions(sound)[at] + 41] >> 4 == 0xA
    if not is_link { still_files.push(contents) }
  }

  :unpacked(expected) = unpacked_files(files) else panic("it's always unpacked")
  expect profile == Profile { ..expected, files_hash: profile_of_files(still_files).files_hash }
}

test "damage never passes for other contents" (drawn: Packing, damage: List<(Size, u8)>) {
  match drawn.format {
    :tar(_) => {}  // It has no checksum of its files' bytes.
    // Nor has a zip of the name that tells a folder from an empty file.
    :zip(_) => expect_own_contents_or_none(Packing { ..drawn, extras: :nothing }, damage)
    :gzip(_) | :gzipped_tar(_, _, _) => expect_own_contents_or_none(drawn, damage)
  }
}

test "a zip's file that damage has marked as a link is still among its contents" {
  packing = Packing { format: :zip(Layout {}) }
  zip = packing.pack(1, [copy some_bookings.bytes])
  expect_own_contents_or_none(packing, [(record_positions(zip)[0] + 41, 0xA0)])
}

test "a gzip that fails its checksum is damaged" {
  var file = gzipped(1, bookings(1))
  file[file.size - each(8, 4)] ^= 1
  expect measured(file) is :damaged
}

test "only zeros may follow an archive" (packing: Packing) {
  file = packing.pack(1, [copy "bookings".bytes])
  expect measured(file + List.filled(10_240, u8(0)))
    == unpacked_files(packing.files_out([copy "bookings".bytes]))
  expect measured(concat([file, "more bookings"])) is :damaged
}

// Info-ZIP and Python made these, from the numbers 1 to 200.
const with_folder: [u8] = embed "sample_zips/info_zip.zip"
const forced_zip64: [u8] = embed "sample_zips/zip64.zip"
const piped: [u8] = embed "sample_zips/piped.zip"
const with_password: [u8] = embed "sample_zips/password.zip"
const with_bzip2_entry: [u8] = embed "sample_zips/bzip2.zip"

test "other programs' zips are unpacked, unless they have a password or another method" {
  two_files = unpacked_files([numbers(1, 100), numbers(101, 200)])
  expect measured(each(with_folder, forced_zip64)) == two_files
  expect measured(piped) == unpacked_file(numbers(1, 200))
  expect measured(each(with_password, with_bzip2_entry)) is :opaque
}

fn record_positions(zip: [u8]) -> List<Int> {
  List.filled_by(zip.size, at => at).filter(at => zip[at..].starts_with(mark(1)))
}

// A zip of the bookings and one more entry, which has these attributes.
fn profile_with_entry(name: Str, contents: [u8], attributes: Int) -> Profile {
  var zip = zipped(time_of(1), [("bookings.csv", bookings(1)), ("{name}", copy contents)])
  at = record_positions(zip)[1] + 38
  zip[at..at + 4].copy_from(le(4, [attributes]))
  :unpacked(profile) = measured(zip) else panic("it's a sound zip")
  profile
}

const unix_file = 0o100_644 << 16
const unix_link = 0o120_777 << 16
const unix_pipe = 0o010_600 << 16  // Info-ZIP gives this to a file that it reads from a pipe.

test "a zip's link isn't one of its files, so a new name for it to point to is no change" {
  attributes = each(unix_link, unix_file, unix_pipe, 0)
  was = profile_with_entry("latest", "night9.csv", attributes)
  now = profile_with_entry("latest", "night10.csv", attributes)
  expect now.repeats(was) == (attributes == unix_link)
}

test "a zip's folders and links aren't empty files, however they're marked" {
  (name, attributes) = each(
    ("salon/", 0),
    ("salon\\", 0),
    ("salon", 0x10),
    ("salon", 0o040_755 << 16),
    ("latest", unix_link),
  )

  expect profile_with_entry(name, "", attributes).empty_files == 0
  expect profile_with_entry("notes", "", each(0, 0x20, unix_file, unix_pipe)).empty_files == 1
}

test "a zip's entry that has bytes is a file, even if it's marked as a folder" {
  was = profile_with_entry("notes/", "Monday", 0x10)
  expect not profile_with_entry("notes/", "Tuesday", 0x10).repeats(was)
}

test "an old tar's folder isn't an empty file" {
  (name, count) = each(("salon/", 0), ("notes", 1))
  var tar = tarred(time_of(1), [:file(name, []), :file("bookings.csv", bookings(1))])
  write_field(edit tar, 156, [0])
  expect measured(tar) is :unpacked(profile) and profile.empty_files == count
}

test "a zip that's opaque for one entry is damaged only if its directory can't be read" {
  (odd, other) = each((0, 1), (1, 0))
  entries = List.filled_by(2, at => ("{at}.csv", if at == odd { bookings(9) } else { bookings(1) }))
  var file = zipped(time_of(1), entries), max_bytes = max_contents_bytes
  records = record_positions(file)
  file[records[other] + each(16, 42)] ^= 1  // its checksum, or where its header is
  expect measured(file) is :damaged

  match each("password", "method", "size") {
    "password" => file[records[odd] + 8] = 1
    "method" => file[records[odd] + 10] = 12
    else => max_bytes = bookings(9).size - 1
  }

  expect measured(file, max_bytes) is :opaque
  file[records[other]] ^= 1
  expect measured(file, max_bytes) is :damaged
}

test "a zip that only claims to hold too much is damaged" {
  var file = zip_of("bookings", Layout { is_stored: each(true, false) })
  file[record_positions(file)[0] + 27] = 0x80
  expect measured(file) is :damaged
}

test "an entry may be many chunks long" {
  contents = noise(200_000)
  expect measured(zip_of(contents, Layout { is_stored: each(true, false) }))
    == unpacked_file(contents)
}

test "a zip's comment can't pass for its end" {
  comment = each(zipped(time_of(1), []), List.filled(65_535, u8('x')))
  expect measured(zip_of("bookings", Layout { comment })) == unpacked_file("bookings")
}

test "a file that only ends with a zip isn't one" {
  file = zip_of("bookings", Layout { is_zip64: each(true, false) })
  expect measured(concat(["notes", file])) is :opaque
  expect measured(file + file) is :damaged
}

test "whatever a zip's numbers claim, it gives its own contents or none" {
  layout = Layout { is_stored: each(true, false), is_zip64: each(true, false) }
  (file, sound) = (zip_of("bookings", layout), profile_of("bookings"))
  lie = each(le(2, [0]), le(2, [-1]), le(4, [1 << 30]), le(4, [-1]), le(8, [1 << 56]), le(8, [-1]))
  for at in 0..=file.size - lie.size {
    var lying = copy file
    lying[at..at + lie.size].copy_from(lie)
    if measured(lying) is :unpacked(profile) { expect profile == sound }
  }
}

test "a zip whose checksum or size is wrong is damaged" {
  var file = zip_of("bookings", Layout { is_stored: each(true, false) })
  record_at = file.find_bytes(mark(1)) else panic("it has a directory")
  file[record_at + each(16, 24)] ^= each(1, 8)
  expect measured(file) is :damaged
}

test "entries that share their bytes are damage" {
  file = zip_of(noise(100))
  record_at = file.find_bytes(mark(1)) else panic("it has a directory")
  record = file[record_at..file.size - 22]
  copies = each(1, 2)
  directory = List.filled(copies, copy record).flat_map(it => copy it)
  ending = mark(5) + le(2, [0, 0, copies, copies]) + le(4, [directory.size, record_at]) + le(2, [0])
  expect measured(concat([file[..record_at], directory, ending]))
    == if copies == 2 { :damaged } else { unpacked_file(noise(100)) }
}
