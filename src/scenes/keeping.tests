// Which trusted backups stay, and which make room.
import server/scenarios { becomes_true, count_files_containing, day, move_clock, power_loss, start }
import ../samples { bookings, numbers_on_day, stamped }
import ./salon { expect_trusted, open_salon, upload, with_server }

test "a believable upload deletes the oldest file, and suspicious ones never do" with scenarios {
  with_server(() => {
    salon = open_salon()
    _ = upload(salon.program, bookings(9))  // The night's first stays.
    oldest = upload(salon.program, stamped(-1, bookings(10))).text_at("id")
    for days in 11..40 {
      expect upload(salon.program, bookings(days)).text_at("verdict") == "trusted"
    }

    for _ in 0..20 {
      expect upload(salon.program, "broken").text_at("verdict") == "suspicious"
    }

    expect salon.file(oldest).bytes() == stamped(-1, bookings(10))
    expect salon.listed().int_at("uploads.size") == 1 + 30 + 14
    expect count_files_containing("night -1") == 1

    expect upload(salon.program, bookings(40)).text_at("verdict") == "trusted"
    expect salon.file(oldest).status() == 404
    expect becomes_true(1m, () => count_files_containing("night -1") == 0)
  })
}

test "one night's uploads don't push out the earlier nights" with scenarios {
  with_server(() => {
    salon = open_salon()
    nightly = List.filled_by(5, at => expect_trusted(salon.night(numbers_on_day(at))))
    flood = List.filled_by(40, at => expect_trusted(upload(salon.program, numbers_on_day(5 + at))))
    kept = nightly + [flood[0]] + flood[10..]
    expect salon.trusted_ids() == kept
    expect salon.file(flood[1]).status() == 404 and salon.file(flood[9]).status() == 404

    power_loss()
    start([])
    expect salon.trusted_ids() == kept
    for at, id in nightly + flood {
      if kept.has(id) { expect salon.file(id).bytes() == numbers_on_day(at) }
    }
  })
}

test "35 nights are kept, and nights without a trusted backup use up none of them" with scenarios {
  with_server(() => {
    var salon = open_salon()
    ids = List.filled_by(40, at => expect_trusted(salon.night(numbers_on_day(at))))
    salon.log_in_again()
    expect salon.trusted_ids() == ids[5..]

    for _ in 0..30 {
      _ = salon.night("")
      move_clock(day)
    }

    salon.log_in_again()
    expect salon.trusted_ids() == ids[5..]
    next = expect_trusted(salon.night(numbers_on_day(40)))
    expect salon.trusted_ids() == ids[6..] + [next]
  })
}
