// Made-up backups, for the other tests.
import codec
import gzip
import random
import time
import server/attachments
import ./backup { Upload }
import ./calendar { Calendar }
import ./profile { Meter, Profile }
import ./tar_writer { Format, TarLayout, tarred }
import ./zip_writer { Layout, mark, zipped }

const services = ["cut", "color", "blow-dry", "perm", "beard trim"]

// The salon's export after this many open days, each of which adds 20 bookings at the end.
pub fn bookings(days: Int, seed: u64 = 1) -> List<u8> {
  var rng = random.new(seed), text = "id,client,phone,service,cents\n"
  for id in 0..days * 20 {
    client = "client {rng.below(100_000)},555-{rng.below(10_000_000)}"
    text.add("{id},{client},{services[rng.below(services.size)]},{rng.below(20_000)}\n")
  }

  text.into_bytes()
}

// What a file looks like once it's compressed or encrypted.
pub fn noise(size: Size, seed: u64 = 1) -> List<u8> {
  var rng = random.new(seed)
  rng.bytes(size)
}

// Many programs write the time into a backup, even if its data is frozen.
pub fn stamped(night: Int, contents: [u8]) -> List<u8> {
  concat(["-- exported on night {night}\n", contents])
}

// The numbers from `first` to `last`, one on each line.
pub fn numbers(first: Int, last: Int) -> List<u8> {
  var text = ""
  for number in first..=last { text.add("{number}\n") }
  text.into_bytes()
}

// A plainer export than `bookings`, to which each day adds 100 lines.
pub fn book(day: Int) -> List<u8> { numbers(1, 5_000 + 100 * day) }

// A book in indented JSON, with a record for each slot. Mrs Smith has one, and the others are free.
pub fn json_book(slots: Size, booked: Int) -> List<u8> {
  records = List.filled_by(slots, slot => {
    fields = [
      "\"slot\": {slot}",
      "\"minutes\": 60",
      "\"notes\": \"\"",
      "\"client\": {if slot == booked { `"Mrs Smith"` } else { "null" }}",
      "\"paid\": false",
      "\"reminder_sent\": false",
    ]
    "  \{\n    {fields.join(",\n    ")}\n  }"
  })

  concat(["[\n", records.join(",\n"), "\n]\n"])
}

// When a nightly job ran, which is never at quite the same second.
pub fn time_of(night: Int) -> Moment {
  night_1 = time.parse("2027-03-01T23:00:00Z") else panic("not a time")
  night_1 + 24h * (night - 1) + 1s * (37 * night % 60)
}

// An export whose first and last lines have the night's time.
pub fn dump(night: Int, contents: [u8]) -> List<u8> {
  stamp = "{time_of(night)}".first_bytes(19).replace("T", " ")
  concat(["-- dumped {stamp}\n", contents, "-- done {stamp}\n"])
}

// How many days' bookings a salon has on a night, if it takes none on Sundays.
pub fn days_booked(night: Int) -> Int { 30 + night - night / 7 }

pub fn sound_backup(night: Int) -> List<u8> { stamped(night, bookings(days_booked(night))) }

// The ways in which a program goes wrong. One that's `redated` is frozen but for its date.
pub type Fault = empty | halved | frozen | redated | encrypted

// What the program sends tonight, if it last worked on `good_night`, with this many days' bookings.
// `dated` is how it writes the night into a file, such as `stamped` or `dump`.
pub fn Fault.backup(
  self,
  night: Int,
  good_night: Int,
  days: Int,
  dated: fn(Int, [u8]) -> List<u8>,
) -> List<u8> {
  match self {
    :empty => []
    :halved => bookings(days / 2)
    :frozen => dated(good_night, bookings(days))
    :redated => dated(night, bookings(days))
    :encrypted => noise(dated(good_night, bookings(days)).size, u64(night))
  }
}

// A small backup, for the scenes that draw each night's fault.
pub fn small_backup(night: Int, fault: Fault?) -> List<u8> {
  if fault is some(it) { it.backup(night, 0, 10, dump) } else { dump(night, bookings(10 + night)) }
}

// A gzip file, with the night's time in its header.
pub fn gzipped(night: Int, contents: [u8], level: gzip.Level = :default) -> List<u8> {
  gzip.compress(contents, level: level, header: gzip.Header { modified: time_of(night) })
}

pub type PartCount = Int where 1 <= it <= 4

// The ways to pack the same contents.
pub type Packing =
  | gzip(gzip.Level, members: PartCount)
  | zip(Layout, entries: PartCount)
  | tar(Tarring)
  | gzipped_tar(Tarring, members: PartCount)

pub fn Packing.pack(self, night: Int, contents: [u8]) -> List<u8> {
  match self {
    :gzip(level, members) => parts(contents, members).flat_map(it => gzipped(night, it, level))
    :zip(layout, count) => {
      entries = parts(contents, count).map(it => ("{night}-{it.size}.csv", copy it))
      zipped(time_of(night), entries, layout)
    }
    :tar(tarring) => tarring.pack(night, contents)
    :gzipped_tar(tarring, members) =>
      Packing.gzip(:fast, members).pack(night, tarring.pack(night, contents))
  }
}

// The files that it makes of these contents. A gzip's members are all one file, or none if empty.
pub fn Packing.files(self, contents: [u8]) -> List<List<u8>> {
  match self {
    :gzip(_, _) => if contents.is_empty() { [] } else { [copy contents] }
    :zip(_, count) => parts(contents, count)
    :tar(tarring) | :gzipped_tar(tarring, _) => parts(contents, tarring.files)
  }
}

// With `has_others`, each file comes after a folder and two links.
pub data Tarring { layout: TarLayout, files: PartCount, has_long_names: Bool, has_others: Bool }

pub fn Tarring.pack(self, night: Int, contents: [u8]) -> List<u8> {
  var entries = List<tar_writer.Entry>()
  for at, part in parts(contents, @files) {
    name = "{"salon".repeat(if @has_long_names { 30 } else { 1 })}/{night}-{at}"
    if @has_others {
      entries += [:folder(name.first_bytes(5)), :symbolic_link(name), :hard_link(name)]
    }

    entries.push(:file("{name}.csv", part))
  }

  tarred(time_of(night), entries, @layout)
}

// What can happen to an archive. Each number says where.
pub type Harm = cut(Size) | changed(Size) | followed_by_junk

// Only harms what the format can notice: not a name, a padding or a gzip's whole last member.
pub fn Packing.harm(self, take file: List<u8>, harm: Harm) -> List<u8> {
  match harm {
    :cut(n) => file.truncate(match self {
      :gzip(_, _) | :gzipped_tar(_, _) => file.size - 1 - n % 18
      :zip(_, _) => 4 + n % (file.size - 4)
      :tar(_) => {
        last_nonzero = file.find_last_where(byte => byte != 0) else panic("it has a header")
        262 + n % ((last_nonzero + 1).round_up(512) + 1_024 - 262)
      }
    })
    :changed(n) => {
      at = match self {
        :gzip(_, _) | :gzipped_tar(_, _) => file.size - 1 - n % 8
        :zip(_, _) => (file.find_bytes(mark(1)) else panic("it has a directory")) + 16 + n % 4
        :tar(_) => n % 148
      }

      file[at] ^= 1
    }
    :followed_by_junk => file.extend("junk")
  }

  file
}

fn parts(contents: [u8], count: PartCount) -> List<List<u8>> {
  size = contents.size
  List.filled_by(count, at => copy contents[size * at / count..size * (at + 1) / count])
}

// The ways in which appointment programs write a night's book.
pub type Style = dump | gzipped_dump | gzip | zip | ustar | gnu_tar | pax_tar | gzipped_tar

pub fn Style.is_tar(self) -> Bool { self is :ustar | :gnu_tar | :pax_tar | :gzipped_tar }

pub fn Style.file(self, night: Int, book: [u8]) -> List<u8> {
  match self {
    :dump => dump(night, book)
    :gzipped_dump => gzipped(night, dump(night, book))
    :gzip => gzipped(night, book)
    :zip => zipped(time_of(night), [("bookings.csv", copy book)] + other_tables)
    :ustar => tar_of(night, book, :ustar)
    :gnu_tar => tar_of(night, book, :gnu)
    :pax_tar => tar_of(night, book, :pax)
    :gzipped_tar => gzipped(night, tar_of(night, book, :gnu))
  }
}

// The kinds of archive that hold several files.
pub type Bundle = tar | gzipped_tar | zip

// The files have the night in their names, and come in the order given, after their folder.
pub fn Bundle.of(self, night: Int, files: [List<u8>]) -> List<u8> {
  named = List.filled_by(files.size, at => ("salon/{at}-night{night}.csv", copy files[at]))
  if self is :zip { return zipped(time_of(night), [("salon/", [])] + named) }

  entries = named.map(((name, contents)) => tar_writer.Entry.file(name, contents))
  tar = tarred(time_of(night), [tar_writer.Entry.folder("salon")] + entries)
  if self is :gzipped_tar { gzipped(night, tar, :fast) } else { tar }
}

pub fn shuffled<T: Copy>(take items: List<T>, seed: u64) -> List<T> {
  var rng = random.new(seed)
  rng.shuffle(edit items)
  items
}

// Eight files, to each of which a day adds 100 lines.
pub fn tables(day: Int) -> List<List<u8>> {
  List.filled_by(8, at => numbers(100_000 * (at + 1), 100_000 * (at + 1) + 1_000 + 100 * day))
}

pub fn three_files(book: [u8]) -> List<(Text, List<u8>)> {
  [("bookings.csv", copy book)] + other_tables[..2]
}

fn tar_of(night: Int, book: [u8], format: Format) -> List<u8> {
  files = three_files(book).map(((name, contents)) => tar_writer.Entry.file(name, contents))
  tarred(time_of(night), files, TarLayout { format })
}

const other_tables: List<(Text, List<u8>)> = List.filled_by(11, at => {
  ("table{at + 1}.csv", numbers(1_000 * (at + 1), 1_000 * (at + 1) + 999))
})

// A zip that's mostly pictures, so that its own bytes look much like its contents.
pub fn photo_zip(night: Int) -> List<u8> {
  photos = List.filled_by(10, at => ("photo{at}.jpg", noise(50_000, u64(at))))
  zipped(time_of(night), [("bookings.csv", book(night))] + photos)
}

// What a full disk leaves of a file.
pub fn cut_short(file: [u8], lost: Size = 100) -> List<u8> { copy file[..file.size - lost] }

// Info-ZIP and Python made these, from the three files of book 1.
pub const zip_with_password: [u8] = embed "sample_zips/book_password.zip"
pub const zip_by_bzip2: [u8] = embed "sample_zips/book_bzip2.zip"

// Whether these contents are an exact repeat of those, from the requirements alone.
pub fn is_exact_repeat(a: [u8], b: [u8]) -> Bool {
  a == b or (a.size == b.size and a.size >= 2_048 and a[256..a.size - 256] == b[256..b.size - 256])
}

pub fn profile_of(contents: [u8]) -> Profile {
  var meter = Meter.new()
  meter.add(contents)
  meter.finish()
}

pub fn profile_of_files(files: [List<u8>]) -> Profile {
  var meter = Meter.new()
  for file in files {
    meter.add(file)
    meter.end_file()
  }

  meter.finish()
}

// The upload on a night at a salon that's closed on Sundays. Night 1 is a Monday's, so night 7 is
// the first after a closed day.
pub fn upload_of(night: Int, contents: [u8], minutes_late: Int = 0) -> Upload {
  night_0 = time.parse("2027-02-28T23:00:00Z") else panic("not a time")
  received_at = night_0 + 24h * night + 1m * minutes_late
  Upload {
    id: "{received_at}",
    received_at,
    day: Calendar { time_zone: "UTC", closed_weekdays: [:sunday] }.day_before(received_at),
    file: attachments.fake_file(codec.hex(contents)),
    profile: profile_of(contents),
  }
}
