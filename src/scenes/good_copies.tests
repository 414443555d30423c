// A program works for five nights, and then goes wrong for longer than any backup would be kept.
import server/scenarios { Reply }
import ../packings { Exporter, Harm, Packing, folder_packings }
import ../samples {
  cut_short, noise, numbers, numbers_on_day, photo_zip, shuffled, tables, time_of, with_tables,
}
import ../zip_writer { Layout, zipped }
import ./salon {
  Salon, expect_damaged, expect_exact_repeat, expect_trusted, expect_warning, open_salon,
  with_server,
}

const good_nights = 5

// Sends one file a night. The first five are trusted, `expect_bad` is given each later receipt, and
// then the good copies and their limits are all still there.
fn Salon.expect_good_copies_stay(edit self, files: [List<u8>], expect_bad: fn(Reply)) {
  good = files[..good_nights].map(file => expect_trusted(@night(file)))
  limits = @shown().json_at("limits")
  for file in files[good_nights..] { expect_bad(@night(file)) }

  @log_in_again()
  expect @shown().text_at("last_believable.id") == good[good_nights - 1]
  expect @shown().json_at("limits") == limits and @trusted_ids() == good
  for at, id in good { expect @file(id).bytes() == files[at] }
}

test "a frozen backup with a fresh date pushes out no good copy" with scenarios {
  exporter = each(Exporter.all)
  files =
    List.filled_by(40, at => exporter.backup(at + 1, numbers_on_day(min(at + 1, good_nights))))
  with_server(() => {
    var salon = open_salon()
    salon.expect_good_copies_stay(files, expect_exact_repeat)
    if exporter.is_tar() { expect salon.shown().int_at("limits.min_size") == 25_476 }
  })
}

test "a frozen archive whose files come in a new order pushes out no good copy" with scenarios {
  (packing, has_dated_file) = (each(folder_packings), each(false, true))
  days = List.filled_by(good_nights, at => tables(at + 1))
  files = List.filled_by(45, at => {
    var frozen = copy days[min(at, good_nights - 1)]
    if has_dated_file { frozen.push(concat(["night {(at + 1).zero_pad(2)}\n"])) }
    packing.pack(at + 1, shuffled(frozen, u64(at)))
  })

  with_server(() => {
    var salon = open_salon()
    salon.expect_good_copies_stay(files, reply => {
      measured = if has_dated_file { reply.int_at("warnings.0.measured") } else { 0 }
      expect measured < 10
      expect_warning(reply, "sameness", measured, 10)
    })
  })
}

test "zips that are cut short push out no good copy" with scenarios {
  files = List.filled_by(40, at => {
    if at < good_nights { photo_zip(at + 1) } else { cut_short(photo_zip(at + 1)) }
  })

  with_server(() => {
    var salon = open_salon()
    salon.expect_good_copies_stay(files, expect_damaged)
    expect salon.shown().int_at("limits.min_size") == 368_476
  })
}

test "a zip whose appointments are empty, beside photos and a log, pushes out no good copy"
    with scenarios {
  set_time_limit(5m)
  photos = List.filled_by(4, at => ("photo{at}.jpg", noise(500_000, u64(at))))
  files = List.filled_by(46, at => {
    appointments = if at < good_nights { numbers(1, 40_000 + 100 * (at + 1)) } else { [] }
    log = ("log.txt", numbers(1, 500 * (at + 1)))
    entries = [("appointments.csv", appointments)] + photos + [log]
    zipped(time_of(at + 1), entries, Layout { is_stored: true })
  })

  with_server(() => {
    var salon = open_salon()
    salon.expect_good_copies_stay(files[..45], reply => {
      expect_warning(reply, "empty_files", 1, 0)
      expect reply.text_at("warnings.0.message") == "Empty files: measured 1, above the limit of 0."
    })

    expect salon.shown().int_at("limits.max_empty_files") == 0
    accepted = salon.accept(salon.tess, salon.listed().text_at("uploads.0.id"))
    expect accepted.int_at("limits.max_empty_files") == 1
    _ = expect_trusted(salon.night(files[45]))
  })
}
