// Taking uploads in and giving them back, whatever fails or happens at the same time.
import tasks
import server/scenarios { power_loss, set_disk_fault, start, wait }
import ../packings { Packing }
import ../samples { bookings, numbers, time_of }
import ../zip_writer { zipped }
import ./salon {
  add_salon, expect_exact_repeat, expect_trusted, followed_by, missed, move_to, open_salon, sign_up,
  upload, utc, with_server,
}

test "the owner sees the last believable backup, and can download any that's kept" with scenarios {
  with_server(() => {
    salon = open_salon()
    expect salon.shown().text_at("status") == "no_backup_yet"

    files = [bookings(30), bookings(31), bookings(2)]
    older = salon.night(files[0]).text_at("id")
    good = upload(salon.program, files[1]).text_at("id")
    retried = salon.night(files[1]).text_at("id")
    before = salon.shown()
    expect before.text_at("status") == "ok" and before.int_at("warnings.size") == 0

    bad = salon.night(files[2])
    after = salon.shown()
    expect after.text_at("status") == "suspicious"
    expect after.json_at("warnings") == followed_by(bad.json_at("warnings"), missed(1))
    expect after.json_at("limits") == before.json_at("limits")
    expect after.text_at("last_believable.id") == good

    listed = salon.listed()
    kept = [
      (bad.text_at("id"), "suspicious", 2),
      (retried, "unchanged", 1),
      (good, "trusted", 1),
      (older, "trusted", 0),
    ]
    expect listed.int_at("uploads.size") == kept.size
    for at, (id, verdict, file) in kept {
      expect listed.text_at("uploads.{at}.id") == id
      expect listed.text_at("uploads.{at}.verdict") == verdict
      expect salon.file(id).bytes() == files[file]
    }

    expect salon.file("nothing").status() == 404
    expect sign_up("bo").get("{salon.path}/uploads/{good}/file").status() == 404
    expect salon.program.get("{salon.path}/uploads/{good}/file").status() == 401
  })
}

test "a download is named for the day that the backup follows" with scenarios {
  with_server(() => {
    salon = open_salon()
    move_to(utc(2, "02:00"))
    file = salon.file(expect_trusted(upload(salon.program, numbers(1, 1_000))))
    expect file.bytes() == numbers(1, 1_000)
    expect file.header("content-type") == "application/octet-stream"
    expect file.header("content-disposition").contains(`filename="backup-2027-03-01"`)
  })
}

test "a slow upload follows the day on which it began, and a later calendar lifts no warning"
    with scenarios {
  with_server(() => {
    salon = open_salon()
    _ = salon.night(bookings(5))

    move_to(utc(3, "12:00") - 30s)
    frozen = upload(salon.program.with_slow_body(50s), bookings(5))
    expect frozen.text_at("received_at") > "2027-03-03T12:00"
    expect frozen.text_at("follows_day") == "2027-03-02"
    expect_exact_repeat(frozen)

    salon.close_only(["2027-03-02"])
    expect salon.shown().json_at("warnings") == frozen.json_at("warnings")
  })
}

test "an upload that stalls and is stored last is the later one" with scenarios {
  with_server(() => {
    salon = open_salon(backup: numbers(1, 21_000))
    move_to(utc(2, "21:00"))
    (stalled, whole) = tasks.all(
      () => upload(salon.program.with_slow_body(10s), numbers(1, 22_000)),
      () => {
        wait(5s)
        upload(salon.program, numbers(1, 23_000))
      },
    )

    expect salon.trusted_ids()[1..] == [expect_trusted(whole), expect_trusted(stalled)]
    listed = salon.listed()
    expect List.filled_by(listed.int_at("uploads.size"), at => listed.int_at("uploads.{at}.size"))
      == [120_894, 126_894, 114_894]
    expect salon.shown().int_at("last_believable.size") == 120_894
  })
}

test "an idempotency key doesn't hide a later upload" with scenarios {
  with_server(() => {
    salon = open_salon()
    program = salon.program.with_header("idempotency-key", "the same every night")
    verdicts = [bookings(5), bookings(5), []].map(it => upload(program, it).text_at("verdict"))
    expect verdicts == ["trusted", "unchanged", "suspicious"]
  })
}

test "of two copies that arrive together, one is trusted and the other is unchanged"
    with scenarios {
  with_server(() => {
    salon = open_salon()
    verdicts = simulate(only: [], () => {
      tasks.map_index(2, _ => upload(salon.program, bookings(5)).text_at("verdict"))
    })

    expect verdicts.sorted() == ["trusted", "unchanged"]
  })
}

type Flood = Int where 1 <= it <= 100

test "a key has at most 64 uploads open, and takes no room from another key" (
  flood: Flood,
  packing: Packing,
) with scenarios {
  file = packing.pack(1, [bookings(1)])
  with_server(() => {
    salon = open_salon()
    neighbor = add_salon(salon.ann, salon.tess).program
    (statuses, neighbors_reply) = tasks.all(
      () => tasks.map_index(flood, _ => upload(salon.program.with_slow_body(10s), file).status()),
      () => {
        wait(5s)
        upload(neighbor, file)
      },
    )

    expect statuses.count(it => it == 201) == min(flood, 64)
    expect statuses.count(it => it == 429) == max(flood - 64, 0)
    expect neighbors_reply.text_at("verdict") == "trusted"
    expect upload(salon.program, file).status() == 201
  })
}

// This runs many times, each with a crash, a power loss, a full disk or a failed sync at another
// point.
test "whatever fails, an acknowledged upload is kept, and so is every good copy" with scenarios {
  set_time_limit(5m)
  with_server(() => {
    salon = open_salon()
    first = salon.night(bookings(5)).text_at("id")
    files = [bookings(6), bookings(1)]
    replies = simulate(() => tasks.map(files, file => upload(salon.program, file)))

    expect salon.file(first).bytes() == bookings(5)
    for at, reply in replies {
      if reply.end is :status(201) { expect salon.file(reply.text_at("id")).bytes() == files[at] }
    }

    // A sender that got no reply tries again, and ends up with one trusted copy of its file.
    expect upload(salon.program, files[0]).status() == 201
    believed = salon.shown().text_at("last_believable.id")
    expect salon.file(believed).bytes() == files[0]
    expect salon.listed().body.count(`"trusted"`) == 2
  })
}

test "a disk that fails while an archive is unpacked doesn't get a frozen one trusted"
    with scenarios {
  set_time_limit(5m)
  with_server(() => {
    salon = open_salon()
    first = salon.night(bookings(5)).text_at("id")
    frozen = zipped(time_of(2), [("bookings.csv", bookings(5))])
    reply = simulate(() => upload(salon.program, frozen))
    if reply.end is :status(201) { expect_exact_repeat(reply) }
    expect salon.shown().text_at("last_believable.id") == first
  })
}

test "an upload that's cut off, or meets a full disk, changes nothing" with scenarios {
  with_server(() => {
    salon = open_salon()
    _ = salon.night(bookings(5))
    before = salon.listed().body

    set_disk_fault(:full)
    expect upload(salon.program, bookings(6)).status() == 507
    set_disk_fault(:ok)

    impatient = salon.program.with_slow_body(10s).with_timeout(9s)
    expect upload(impatient, bookings(6)).end is :gave_up
    wait(1m)

    power_loss()
    start([])
    expect salon.listed().body == before
  })
}
