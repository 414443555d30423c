// Made-up backups, for the other tests.
import codec
import gzip
import random
import time
import server/attachments
import ./backup { Upload }
import ./calendar { Calendar }
import ./meter { Meter }
import ./profile { Profile }
import ./zip_writer { zipped }

const services = ["cut", "color", "blow-dry", "perm", "beard trim"]

// A salon's bookings in CSV after this many open days, each of which adds 20 bookings at the end.
pub fn bookings(days: Int, seed: u64 = 1) -> List<u8> {
  var rng = random.new(seed), text = "id,client,phone,service,cents\n"
  for id in 0..days * 20 {
    client = "client {rng.below(100_000)},555-{rng.below(10_000_000)}"
    text.add("{id},{client},{services[rng.below(services.size)]},{rng.below(20_000)}\n")
  }

  text.into_bytes()
}

// What a file looks like once it's compressed or encrypted.
pub fn noise(size: Size, seed: u64 = 1) -> List<u8> {
  var rng = random.new(seed)
  rng.bytes(size)
}

// Many programs write the time into a backup, even if its data is frozen.
pub fn stamped(night: Int, contents: [u8]) -> List<u8> {
  concat(["-- exported on night {night}\n", contents])
}

// The numbers from `first` to `last`, one on each line.
pub fn numbers(first: Int, last: Int) -> List<u8> {
  var text = ""
  for number in first..=last { text.add("{number}\n") }
  text.into_bytes()
}

// A file that's plainer than `bookings`, to which each day adds 100 numbers.
pub fn numbers_on_day(day: Int) -> List<u8> { numbers(1, 5_000 + 100 * day) }

// The first bytes of `seq 30000`.
pub fn numbers_of_size(size: Size) -> List<u8> { copy numbers(1, 30_000)[..size] }

// A book in indented JSON, with a record for each slot. Mrs Smith has one, and the others are free.
pub fn json_book(slots: Size, booked: Int) -> List<u8> {
  records = List.filled_by(slots, slot => {
    fields = [
      "\"slot\": {slot}",
      "\"minutes\": 60",
      "\"notes\": \"\"",
      "\"client\": {if slot == booked { `"Mrs Smith"` } else { "null" }}",
      "\"paid\": false",
      "\"reminder_sent\": false",
    ]
    "  \{\n    {fields.join(",\n    ")}\n  }"
  })

  concat(["[\n", records.join(",\n"), "\n]\n"])
}

// When a nightly job ran, which is never at quite the same second.
pub fn time_of(night: Int) -> Moment {
  night_1 = time.parse("2027-03-01T23:00:00Z") else panic("not a time")
  night_1 + 24h * (night - 1) + 1s * (37 * night % 60)
}

// An export whose first and last lines have the night's time.
pub fn dump(night: Int, contents: [u8]) -> List<u8> {
  stamp = "{time_of(night)}".first_bytes(19).replace("T", " ")
  concat(["-- dumped {stamp}\n", contents, "-- done {stamp}\n"])
}

// How many days' bookings a salon has on a night, if it takes none on Sundays.
pub fn days_booked(night: Int) -> Int { 30 + night - night / 7 }

pub fn sound_backup(night: Int) -> List<u8> { stamped(night, bookings(days_booked(night))) }

// The ways in which a program goes wrong. One that's `redated` is frozen but for its date.
pub type Fault = empty | halved | frozen | redated | encrypted

// What the program sends tonight, if it last worked on `good_night`, with this many days' bookings.
// `dated` is how it writes the night into a file, such as `stamped` or `dump`.
pub fn Fault.backup(
  self,
  night: Int,
  good_night: Int,
  days: Int,
  dated: fn(Int, [u8]) -> List<u8>,
) -> List<u8> {
  match self {
    :empty => []
    :halved => bookings(days / 2)
    :frozen => dated(good_night, bookings(days))
    :redated => dated(night, bookings(days))
    :encrypted => noise(dated(good_night, bookings(days)).size, u64(night))
  }
}

// A small backup, for the scenes that draw each night's fault.
pub fn small_backup(night: Int, fault: Fault?) -> List<u8> {
  if fault is some(it) { it.backup(night, 0, 10, dump) } else { dump(night, bookings(10 + night)) }
}

// A gzip file, with the night's time in its header.
pub fn gzipped(night: Int, contents: [u8], level: gzip.Level = :default) -> List<u8> {
  gzip.compress(contents, level: level, header: gzip.Header { modified: time_of(night) })
}

pub fn shuffled<T: Copy>(take items: List<T>, seed: u64) -> List<T> {
  var rng = random.new(seed)
  rng.shuffle(edit items)
  items
}

// Eight files, to each of which a day adds 100 lines.
pub fn tables(day: Int) -> List<List<u8>> {
  List.filled_by(8, at => numbers(100_000 * (at + 1), 100_000 * (at + 1) + 1_000 + 100 * day))
}

// The main file, and then this many tables that never change.
pub fn with_tables(main_file: [u8], count: Size) -> List<List<u8>> {
  [copy main_file] + List.filled_by(count, at => numbers(1_000 * (at + 1), 1_000 * (at + 1) + 999))
}

// A zip that's mostly pictures, so that its own bytes look much like its contents.
pub fn photo_zip(night: Int) -> List<u8> {
  photos = List.filled_by(10, at => ("photo{at}.jpg", noise(50_000, u64(at))))
  zipped(time_of(night), [("bookings.csv", numbers_on_day(night))] + photos)
}

// What a full disk leaves of a file.
pub fn cut_short(file: [u8], lost: Size = 100) -> List<u8> { copy file[..file.size - lost] }

// Info-ZIP and Python made these, from `with_tables(numbers_on_day(1), 2)`.
pub const zip_with_password: [u8] = embed "sample_zips/book_password.zip"
pub const zip_by_bzip2: [u8] = embed "sample_zips/book_bzip2.zip"

// Whether these contents are an exact repeat of those, from the requirements alone.
pub fn is_exact_repeat(a: [u8], b: [u8]) -> Bool {
  a == b or (a.size == b.size and a.size >= 2_048 and a[256..a.size - 256] == b[256..b.size - 256])
}

pub fn profile_of(contents: [u8]) -> Profile {
  var meter = Meter.new()
  meter.add(contents)
  meter.finish()
}

pub fn profile_of_files(files: [List<u8>]) -> Profile {
  var meter = Meter.new()
  for file in files {
    meter.add(file)
    meter.end_file()
  }

  meter.finish()
}

// The upload on a night at a salon that's closed on Sundays. Night 1 is a Monday's, so night 7 is
// the first after a closed day.
pub fn upload_of(night: Int, contents: [u8], minutes_late: Int = 0) -> Upload {
  night_0 = time.parse("2027-02-28T23:00:00Z") else panic("not a time")
  received_at = night_0 + 24h * night + 1m * minutes_late
  Upload {
    id: "{received_at}",
    received_at,
    day: Calendar { time_zone: "UTC", closed_weekdays: [:sunday] }.day_before(received_at),
    file: attachments.fake_file(codec.hex(contents)),
    profile: profile_of(contents),
  }
}
