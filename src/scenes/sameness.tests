// Files that have nothing new in them, however they're dated or packed.
import server/scenarios
import ../packings { Exporter, Packing, folder_packings }
import ../samples {
  bookings, dump, gzipped, json_book, numbers_on_day, shuffled, tables, time_of, with_tables,
}
import ../tar_writer { TarLayout, tarred }
import ../zip_writer { Layout }
import ./salon {
  closed_on_sundays, expect_exact_repeat, expect_trusted, expect_warning, log_in, open_salon,
  with_server,
}

test "an unchanged file is suspicious after an open day, and not after a closed one"
    with scenarios {
  with_server(() => {
    salon = open_salon(closed_on_sundays)
    for days in 30..36 {
      expect salon.night(bookings(days)).text_at("verdict") == "trusted"
    }

    sunday = salon.night(bookings(35))
    expect sunday.text_at("verdict") == "unchanged" and sunday.int_at("warnings.size") == 0
    expect sunday.text_at("follows_day") == "2027-03-07"

    expect_exact_repeat(salon.night(bookings(35)))

    salon.close_only(["2027-03-09"])
    expect salon.night(bookings(35)).text_at("verdict") == "unchanged"
  })
}

test "a fresh date is no change from the second upload on, and is excused by a closed day"
    with scenarios {
  exporter = each(Exporter.all)
  with_server(() => {
    salon = open_salon()
    salon.close_only(["2027-03-02"])
    replies = [1, 2, 3].map(night => salon.night(exporter.backup(night, numbers_on_day(1))))
    expect replies.map(it => it.text_at("verdict")) == ["trusted", "unchanged", "suspicious"]
    expect_warning(replies[2], "sameness", 0, 1)
  })
}

test "a change counts from the 257th byte from either end" with scenarios {
  (nth, is_from_start) = (each(256, 257), each(true, false))
  with_server(() => {
    salon = open_salon()
    var file = dump(1, numbers_on_day(1))
    _ = salon.night(file)
    file[if is_from_start { nth - 1 } else { file.size - nth }] ^= 1
    reply = salon.night(file)
    if nth == 256 {
      expect_exact_repeat(reply)
    } else {
      expect reply.text_at("verdict") == "trusted"
    }
  })
}

test "sound backups are trusted every night, however they're written" with scenarios {
  exporter = each(Exporter.all)
  with_server(() => {
    var salon = open_salon()
    for night in 1..=40 {
      expect salon.night(exporter.backup(night, numbers_on_day(night))).text_at("verdict")
        == "trusted"
    }

    if exporter.is_tar() {
      salon.log_in_again()
      expect salon.shown().int_at("limits.min_size") == 37_726
    }
  })
}

test "the same files are a repeat in a tar or a zip, whatever their names, folders and links"
    with scenarios {
  layout = TarLayout { format: each(tar_writer.Format.all) }
  files = with_tables(numbers_on_day(1), 2)
  rearranged: List<tar_writer.Entry> = [
    :folder("salon"),
    :symbolic_link("salon/latest"),
    :file("bookings.csv", files[0]),
    :file("{"d".repeat(120)}/{"t".repeat(79)}", files[1]),
    :file("table2.csv", files[2]),
  ]

  with_server(() => {
    salon = open_salon()
    salon.close_only(["2027-03-02"])
    expect salon.night(Exporter.gzipped_tar.backup(1, numbers_on_day(1))).text_at("verdict")
      == "trusted"
    expect salon.night(Packing { format: :zip(Layout {}) }.pack(2, files)).text_at("verdict")
      == "unchanged"

    reply = salon.night(tarred(time_of(3), rearranged, layout))
    expect_warning(reply, "sameness", 0, 1)
  })
}

test "an archive whose files come in a new order is unchanged after a closed day" with scenarios {
  packing = each(folder_packings)
  with_server(() => {
    salon = open_salon()
    salon.close_only(["2027-03-06"])
    for night in 1..=6 {
      reply = salon.night(packing.pack(night, shuffled(tables(min(night, 5)), u64(night))))
      expect reply.text_at("verdict") == if night == 6 { "unchanged" } else { "trusted" }
    }
  })
}

test "a book in which an appointment has moved is trusted, until it moves back" with scenarios {
  (slots, from, to, size) = each((1_000, 300, 700, 127_900), (15, 3, 7, 1_905))
  variation = each("none", "ignored", "closed", "gzipped")
  books = [from, to, from].map(slot => json_book(slots, slot))
  expect books.all(it => it.size == size)

  with_server(() => {
    salon = open_salon()
    if variation == "ignored" { salon.ignore(["sameness"]) }
    if variation == "closed" { salon.close_only(["2027-03-02"]) }
    replies = [0, 1, 2].map(at => {
      salon.night(if variation == "gzipped" { gzipped(at + 1, books[at]) } else { books[at] })
    })

    expect salon.trusted_ids() == replies[..2].map(it => expect_trusted(it))
    expect_warning(replies[2], "sameness", 0, 1)
  })
}

test "a round of 31 stale files isn't trusted again" with scenarios {
  month = List.filled_by(31, at => bookings(100 + at))
  with_server(() => {
    var salon = open_salon()
    ids = month.map(file => expect_trusted(salon.night(file)))
    for file in month { expect_exact_repeat(salon.night(file)) }
    salon.log_in_again()
    expect salon.shown().text_at("last_believable.id") == ids[30]
  })
}
