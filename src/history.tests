import ./profile { Profile }
import ./samples {
  Fault, bookings, days_booked, noise, numbers, profile_of_files, sound_backup, stamped, upload_of,
}
import ./warning { Ignorable }

fn sound_history(nights: Int) -> History {
  var history = History.new()
  for night in 1..=nights {
    verdict = history.receive(upload_of(night, sound_backup(night)))
    expect if night % 7 == 0 { verdict is :unchanged } else { verdict is :believable(_) }
  }

  history
}

test "a sound sender is never warned about, and keeps a backup from each of 35 nights" {
  history = sound_history(49)
  kept = List.filled_by(40, at => at + 9).filter(night => night % 7 != 0)
  expect history.trusted.map(it => it.upload)
    == kept.map(night => upload_of(night, sound_backup(night)))
  expect history.suspects.is_empty() and history.open_warnings().is_empty()
}

test "months of bad uploads push out no good copy, and the warning lasts through each Sunday" {
  (fault, before) = (each(Fault.all), sound_history(36))
  var history = copy before
  for night in 37..100 {
    _ = history.receive(upload_of(night, fault.backup(night, 36, days_booked(36), stamped)))
    expect not history.open_warnings().is_empty()
  }

  expect history.trusted == before.trusted and history.trusted.size == 31
  expect history.suspects.size == 14

  expect history.receive(upload_of(100, sound_backup(37))) is :believable(_)
  expect history.open_warnings().is_empty()
}

// Whatever comes between them, the sound uploads get the verdicts that they'd have had alone.
test "suspicious uploads make no difference to the ones that follow" (faults: [Fault?; 5]) {
  var history = sound_history(3), undisturbed = copy history
  for at, fault in faults {
    night = at + 4
    good = upload_of(night, stamped(night, bookings(30 + night)), minutes_late: 5)
    if fault is some(it) {
      _ = history.receive(upload_of(night, it.backup(night, 3, days_booked(3), stamped)))
    }

    expect history.receive(good) == undisturbed.receive(good)
  }

  expect history.trusted == undisturbed.trusted
}

fn History.receive_suspect(edit self, night: Int, contents: [u8]) -> Text {
  upload = upload_of(night, contents)
  expect @receive(upload) is :suspicious(_)
  upload.id
}

// New bytes for some of a file's first 256 and last 256, by their distance from that end.
data Ends { first: List<(u8, u8)>, last: List<(u8, u8)> }

fn Ends.written_on(self, take contents: List<u8>) -> List<u8> {
  for (distance, byte) in @first { contents[distance] = byte }
  for (distance, byte) in @last { contents[contents.size - 1 - distance] = byte }
  contents
}

type Nights = Int where 1 <= it <= 4
type FileSize = Int where 2_048 <= it <= 5_000

test "whatever is written at its ends, a backup that's already trusted isn't believed again" (
  nights: Nights,
  size: FileSize,
  is_accepted: Bool,
  which: Size,
  ends: Ends,
) {
  var history = History.new(), files = List<List<u8>>()
  for at in 0..nights {
    files.push(bookings(10)[..size + 400 * at])
    expect history.receive(upload_of(at + 1, files[at])) is :believable(_)
  }

  if is_accepted {
    files.push(noise(size))
    history.accept(history.receive_suspect(5, files[nights]), "tess", Moment.epoch())
  }

  (before, repeated) = (copy history.trusted, which % files.size)
  repeat = ends.written_on(files[repeated])
  :suspicious(warnings) = history.receive(upload_of(6, repeat)) else panic("it isn't suspicious")
  expect warnings.any(it => it.kind is :sameness and it.measured == 0)

  after_closed_day = history.receive(upload_of(7, repeat))
  if repeated == files.size - 1 { expect after_closed_day is :unchanged }
  expect history.trusted == before
}

test "an accepted change is the new normal, and the old normal is then suspicious" {
  before = sound_history(36)
  var history = copy before
  history.accept(history.receive_suspect(37, noise(5_000, 37)), "tess", Moment.epoch())
  expect history.trusted[..31] == before.trusted and history.open_warnings().is_empty()
  expect history.limits()
    == Limits { min_size: 3_500, min_variety: 87, max_variety: 100, max_empty_files: 0 }

  _ = history.receive_suspect(38, sound_backup(38))
  expect history.receive(upload_of(39, noise(5_000, 39))) is :believable(_)
  expect history.trusted.size == 33
}

test "a day's work after an acceptance isn't measured against what came before it" {
  [after_like, after_unlike] = [1, 3].map(seed => {
    var history = History.new()
    _ = history.receive(upload_of(1, bookings(60, u64(seed))))
    history.accept(history.receive_suspect(2, bookings(30, seed: 2)), "tess", Moment.epoch())
    expect history.receive(upload_of(3, concat([bookings(60), "1,one more booking\n"])))
      is :believable(_)
    history.limits()
  }) else panic("there were two histories")

  expect after_like == after_unlike
}

test "an empty, outdated or trusted upload can't be accepted" {
  var history = sound_history(2)
  outdated = history.receive_suspect(3, bookings(5))
  good = upload_of(4, sound_backup(4))
  _ = history.receive(good)
  empty = history.receive_suspect(5, "")
  expect history.accept(outdated, "tess", Moment.epoch()) fails :superseded
  expect history.accept(empty, "tess", Moment.epoch()) fails :empty
  expect history.accept(good.id, "tess", Moment.epoch()) fails :not_suspicious
}

// What the model knows of a trusted backup.
data Kept { id: Text, night: Int }

// What's left when a believable upload has been stored, from the requirements alone.
fn still_kept(backups: [Kept]) -> List<Kept> {
  var nights = backups.map(it => it.night).sorted()
  nights.dedup()
  firsts = nights.last_items(35).map(night => backups.find_where(it => it.night == night))
  backups.filter(it => backups.last_items(30).has(it) or firsts.has(backups.find(it)))
}

// A sender that's open every day, with a model of its history.
type Program {
  history: History = History.new(),
  kept: List<Kept> = [],
  last_accepted: Text = "",
  night: Int = 0,
  size: Size = 1_000_000,
  sent: Size = 0,
}

// Each file is all new, and a later upload has a greater id whatever the clock says.
fn Program.next_upload(edit self) -> Upload {
  @sent += 1
  var upload = Upload { ..upload_of(@night, noise(1_000, u64(@sent))), id: @sent.zero_pad(6) }
  upload.day.is_closed = false
  upload.profile.size = @size
  upload
}

fn Program.send(edit self) {
  upload = @next_upload()
  expect @history.receive(upload) is :believable(_)
  @kept = still_kept(@kept + [Kept { id: upload.id, night: @night }])
  @expect_as_modeled()
}

fn Program.expect_as_modeled(self) {
  expect @history.trusted.map(it => it.upload.id) == @kept.map(it => it.id)
  expect @history.limits()
    == normal.learn(@history.trusted.filter(it => it.upload.id >= @last_accepted))
}

type Count = Int where 1 <= it <= 45
type Shift = Int where -50 <= it <= 50

type Step =
  | nights(Count)  // with one upload on each
  | flood(Count)   // of uploads tonight
  | clock_moves(days: Shift)
  | sends_empty_file
  | has_change_accepted

type Steps = List<Step> where it.size <= 6

fn program_after(steps: [Step]) -> Program {
  var program = Program {}
  program.send()
  for step in steps {
    match step {
      :nights(count) => for _ in 0..count {
        program.night += 1
        program.send()
      }
      :flood(count) => for _ in 0..count { program.send() }
      :clock_moves(days) => program.night += days
      :sends_empty_file => {
        var empty = program.next_upload()
        empty.profile.size = 0
        expect program.history.receive(empty) is :suspicious(_)
      }
      :has_change_accepted => {
        program.size /= 3
        upload = program.next_upload()
        expect program.history.receive(upload) is :suspicious(_)
        program.history.accept(upload.id, "tess", Moment.epoch())
        program.kept.push(Kept { id: upload.id, night: program.night })
        program.last_accepted = upload.id
      }
    }

    program.expect_as_modeled()
  }

  program
}

test "just the newest 30 backups are kept, and the first of each of the latest 35 nights" (
  steps: Steps,
) {
  _ = program_after(steps)
}

type Round = Int where 1 <= it <= 35
type PerNight = Int where 1 <= it <= 3

test "a round of up to 35 nights' files is never trusted again, whatever else those nights brought" (
  round: Round,
  per_night: PerNight,
) {
  var program = Program {}, stale = List<Upload>()
  for _ in 0..round {
    program.night += 1
    uploads = List.filled_by(per_night, _ => program.next_upload())
    for upload in uploads { expect program.history.receive(upload) is :believable(_) }
    stale.push(uploads[0])
  }

  for Upload { file, profile, .. } in stale + stale {
    program.night += 1
    verdict = program.history.receive(Upload { ..program.next_upload(), file, profile })
    expect verdict is :suspicious([found]) and found.kind is :sameness and found.measured == 0
  }
}

type LostPerMille = Int where 20 <= it <= 290

test "whatever came before, a file that loses 2% a night or more is stopped before half is gone" (
  steps: Steps,
  lost: LostPerMille,
) {
  var program = program_after(steps)
  program.night += 300  // past any night that the steps reached
  program.send()
  (full_size, full_id) = (program.size, program.history.last_believable()?.upload.id)
  for _ in 0..50 {
    program.night += 1
    program.size = program.size * (1_000 - lost) / 1_000
    if program.history.receive(program.next_upload()) is :believable(_) {
      expect program.size * 2 > full_size
    }
  }

  expect program.history.trusted.any(it => it.upload.id == full_id)
}

test "a file that loses under 2% a night is missed, as README.md says" {
  var program = Program {}
  for _ in 0..80 {
    program.night += 1
    program.size = program.size * 981 / 1_000
    program.send()
  }
}

test "ignoring sameness lowers its limit only once no day's work is kept, as README.md says" {
  var history = History.new()
  for night in 1..=39 {
    contents = concat([numbers(1, 1_000 * (10 + min(night, 4))), "night {night}\n", noise(500)])
    var upload = upload_of(night, contents)
    upload.day.is_closed = false
    expect history.receive(upload, [:sameness]) is :believable(_)
    expect history.limits().min_changed_groups == if 2 <= night <= 38 { 10 } else { 1 }
  }
}

// The joined files stand in for the zip that would be sent.
fn zip_upload(night: Int, last: Int, empty_files: Size) -> Upload {
  files = [numbers(1, last)] + List.filled(empty_files, List<u8>())
  Upload { ..upload_of(night, files.join([])), profile: profile_of_files(files) }
}

test "an earlier release's backup has no say in the empty files, and is known if it comes again" {
  var history = History.new(), earlier = zip_upload(1, 21_000, 2)
  earlier.profile = Profile { ..earlier.profile, files_hash: none, empty_files: none }
  expect history.receive(earlier) is :believable(_)
  expect history.limits().max_empty_files is none

  :suspicious([found]) = history.receive(zip_upload(2, 21_000, 2)) else panic("not one warning")
  expect found.kind is :sameness and found.measured == 0 and found.limit == 1

  expect history.receive(zip_upload(3, 22_000, 3)) is :believable(_)
  expect history.limits().max_empty_files == 3
}

test "only a backup that's kept has a say in the empty files" {
  var history = History.new()
  for night in 1..=36 {
    expect history.receive(zip_upload(night, 1_000 + 300 * night, if night == 1 { 2 } else { 1 }))
      is :believable(_)
    expect history.limits().max_empty_files == if night <= 35 { 2 } else { 1 }
  }
}

type Days = Int where 0 <= it <= 12

type File = bookings(Days) | bookings_and_a_line(Days) | random(Days) | zeros(Days)

fn File.contents(self, night: Int) -> List<u8> {
  match self {
    :bookings(days) => stamped(night % 10, bookings(days))
    :bookings_and_a_line(days) => stamped(night % 10, concat([bookings(days), "{night}\n"]))
    :random(days) => noise(800 * days, u64(night))
    :zeros(days) => List.filled(800 * days, u8(0))
  }
}

data Evening { file: File, is_closed: Bool, is_damaged: Bool, heeded: List<Ignorable> }

type Evenings = List<Evening> where it.size <= 12

// Each upload is also judged with nothing ignored, and the rest is from the requirements alone.
test "whatever is ignored, the other warnings stay, and no worthless file is believed" (
  evenings: Evenings,
) {
  var history = History.new()
  for days in 8..=10 {
    _ = history.receive(upload_of(days, stamped(0, bookings(days))))
  }

  for at, Evening { file, is_closed, is_damaged, heeded } in evenings {
    var upload = Upload { ..upload_of(11 + at, file.contents(11 + at)), is_damaged }
    upload.day.is_closed = is_closed
    ignored = Ignorable.all.filter(it => not heeded.has(it))
    size = upload.profile.size
    is_halved = history.trusted.any(it => size * 2 <= it.upload.profile.size)
    is_repeat = history.trusted.any(it => upload.repeats(it.upload))

    plain = judge(history.trusted, upload)
    verdict = history.receive(upload, ignored)
    if is_halved or is_repeat or is_damaged { expect verdict is not :believable(_) }

    if plain is :suspicious(warnings) {
      left = warnings.filter(it => not ignored.any(kind => kind.name == it.kind.name))
      if not left.is_empty() {
        expect verdict == :suspicious(left)
      } else if not is_halved and not is_repeat and (not is_closed or ignored.has(:sameness)) {
        shows_work = not is_closed and not warnings.any(it => it.kind is :sameness)
        expect verdict is :believable(day_of_work) and (day_of_work is not none) == shows_work
      }
    } else {
      expect verdict == plain
    }
  }
}
