// A technician can switch a sender's warnings off, but not get a worthless file trusted.
import tasks
import server/scenarios { Peers, anonymous, power_loss, start, wait }
import ../samples { cut_short, gzipped, noise, numbers, numbers_of_size }
import ./pager { Pager, expect_alert, statuses_of, with_alerts }
import ./salon {
  Salon, Schedule, add_salon, expect_damaged, expect_exact_repeat, expect_trusted, expect_warning,
  in_paris, missed, move_to, open_salon, paris, sign_up, upload, with_server,
}

with Peers = Pager {}

const every_ignorable: [Str] = [
  "shrinkage", "low_variety", "high_variety", "few_shared", "sameness", "empty_files",
]

fn Salon.ignored(self) -> Text { @shown().json_at("ignored_warnings") }

test "a sender's ignored warnings are in order, and outlast a new calendar and a restart"
    with scenarios {
  with_server(() => {
    salon = open_salon(in_paris, backup: numbers_of_size(100_000))
    other = add_salon(salon.ann, salon.tess, in_paris)
    expect salon.ignored() == "[]"

    salon.ignore(["sameness", "shrinkage", "sameness"])
    both = `["shrinkage","sameness"]`
    expect salon.ignored() == both
    expect salon.set_calendar(in_paris).json_at("ignored_warnings") == both

    power_loss()
    start([])
    expect salon.ignored() == both and other.ignored() == "[]"
    expect salon.ann.get("/senders").json_at("senders.0.ignored_warnings") == both

    salon.ignore(every_ignorable.reversed())
    expect salon.ignored()
      == `["shrinkage","low_variety","high_variety","few_shared","sameness","empty_files"]`
    salon.ignore(["few_shared"])
    expect salon.ignored() == `["few_shared"]`
  })
}

test "only a technician sets the ignored warnings, and only to kinds that may be" with scenarios {
  with_server(() => {
    salon = open_salon(in_paris, backup: numbers_of_size(100_000))
    salon.ignore(["sameness"])
    good = `{"kinds":["shrinkage"]}`
    expect salon.put_ignored(salon.ann, good).status() == 403
    expect salon.put_ignored(sign_up("bo"), good).status() == 403
    expect salon.put_ignored(salon.program, good).status() == 401
    expect salon.put_ignored(anonymous(), good).status() == 401
    expect salon.tess.put("/senders/nobody/ignored_warnings", good).status() == 404

    for bad in [`["damaged"]`, `["missed"]`, `["shrinkage","size"]`, `"shrinkage"`, "[0]", "null"] {
      expect salon.put_ignored(salon.tess, `{"kinds":` + bad + "}").status() == 400
    }

    for bad in [`{}`, ""] { expect salon.put_ignored(salon.tess, bad).status() == 400 }
    expect salon.ignored() == `["sameness"]`
  })
}

test "an upload whose only warning is ignored is trusted, and makes no alert" with scenarios {
  with_alerts(() => {
    salon = open_salon(in_paris, backup: numbers_of_size(100_000))
    salon.ignore(["shrinkage"])
    reply = salon.upload_on(2, numbers_of_size(60_000))
    expect reply.json_at("warnings") == "[]"

    shown = salon.shown()
    expect shown.text_at("last_believable.id") == expect_trusted(reply)
    expect shown.text_at("status") == "ok" and shown.int_at("limits.min_size") == 50_001
    wait(1m)
    expect Peers.tries.is_empty()
  })
}

test "a warning that isn't ignored is still given" with scenarios {
  with_server(() => {
    salon = open_salon(in_paris, backup: numbers_of_size(100_000))
    salon.ignore(["shrinkage"])
    expect_warning(salon.upload_on(2, noise(60_000)), "high_variety", 100, 54)
  })
}

test "ignoring a warning lifts none that was already given" with scenarios {
  with_alerts(() => {
    salon = open_salon(in_paris, backup: numbers_of_size(100_000))
    shrunken = salon.upload_on(2, numbers_of_size(60_000))
    expect_warning(shrunken, "shrinkage", 60_000, 70_000)
    listed = salon.listed().body

    salon.ignore(["shrinkage"])
    expect salon.listed().body == listed
    expect salon.shown().json_at("warnings") == shrunken.json_at("warnings")
    salon.expect_status("suspicious", 0)
    wait(1m)

    _ = expect_alert(
      salon,
      "ok",
      () => _ = expect_trusted(salon.upload_on(3, numbers_of_size(61_000))),
    )
    expect statuses_of(Peers.tries) == ["suspicious", "ok"]
  })
}

test "one booking is trusted while sameness is ignored, and is unchanged on Sunday with any list"
    with scenarios {
  (date, is_set_back) = (each(5, 7), each(false, true))
  with_server(() => {
    salon = open_salon(in_paris)
    for night in 1..=4 {
      _ = expect_trusted(salon.upload_on(night, numbers(1, 20_000 + 1_000 * night)))
    }

    salon.ignore(["sameness"])
    expect salon.shown().int_at("limits.min_changed_groups") == 10
    if is_set_back { salon.ignore([]) }

    reply = salon.upload_on(date, numbers(1, 24_001))
    if date == 7 {
      expect reply.text_at("verdict") == "unchanged"
    } else if is_set_back {
      expect_warning(reply, "sameness", 2, 10)
    } else {
      _ = expect_trusted(reply)
    }
  })
}

test "with every kind ignored, an empty, halved, repeated or damaged file is still kept out"
    with scenarios {
  with_server(() => {
    salon = open_salon(in_paris)
    salon.ignore(every_ignorable)
    expect_warning(salon.upload_on(1, ""), "shrinkage", 0, 1)
    _ = expect_trusted(upload(salon.program, numbers_of_size(100_000)))

    expect_warning(salon.upload_on(2, gzipped(2, "")), "shrinkage", 0, 70_000)
    expect_warning(upload(salon.program, numbers_of_size(50_000)), "shrinkage", 50_000, 70_000)
    expect_exact_repeat(upload(salon.program, gzipped(2, numbers_of_size(100_000))))
    expect_damaged(upload(salon.program, cut_short(gzipped(2, noise(60_000)))))
    believed = expect_trusted(upload(salon.program, numbers_of_size(50_001)))

    // The first backup still counts, though it's no longer the latest.
    expect_exact_repeat(salon.upload_on(3, numbers_of_size(100_000)))
    halved = upload(salon.program, numbers_of_size(45_000))
    expect_warning(halved, "shrinkage", 45_000, 50_001)
    expect salon.shown().text_at("last_believable.id") == believed

    expect salon.accept(salon.tess, halved.text_at("id")).status() == 200
    _ = expect_trusted(salon.upload_on(4, numbers_of_size(25_000)))
  })
}

// Work stops after night 4, but the date in the middle of the file goes on changing.
fn dated_in_middle(night: Int) -> List<u8> {
  lines = numbers(1, 20_000 + 1_000 * min(night, 4))
  concat([lines[..50_000], "night {night.zero_pad(2)}\n", lines[50_000..]])
}

test "a frozen file that was trusted while sameness was ignored draws it again afterward"
    with scenarios {
  with_server(() => {
    var salon = open_salon()
    good = [1, 2, 3, 4].map(night => expect_trusted(salon.night(dated_in_middle(night))))
    salon.ignore(["sameness"])
    for night in 5..=11 { _ = expect_trusted(salon.night(dated_in_middle(night))) }
    expect salon.shown().int_at("limits.min_changed_groups") == 10

    salon.ignore([])
    for night in 12..=54 {
      reply = salon.night(dated_in_middle(night))
      measured = reply.int_at("warnings.0.measured")
      expect measured < 10
      expect_warning(reply, "sameness", measured, 10)
    }

    salon.log_in_again()
    expect salon.trusted_ids()[..4] == good
  })
}

test "an upload is judged by the list as it is when it's stored" with scenarios {
  is_ignored_later = each(true, false)
  with_server(() => {
    salon = open_salon(in_paris, backup: numbers_of_size(100_000))
    if not is_ignored_later { salon.ignore(["shrinkage"]) }
    move_to(paris(2, "22:00"))
    (reply, _) = tasks.all(
      () => upload(salon.program.with_slow_body(10s), numbers_of_size(60_000)),
      () => {
        wait(5s)
        salon.ignore(if is_ignored_later { ["shrinkage"] } else { [] })
      },
    )

    expect reply.text_at("verdict") == if is_ignored_later { "trusted" } else { "suspicious" }
  })
}

test "when a list, an upload and a calendar come at the same time, none is lost" with scenarios {
  with_server(() => {
    salon = open_salon(in_paris, backup: numbers_of_size(100_000))
    move_to(paris(2, "22:00"))
    [listed, uploaded, _] = simulate(only: [], () => {
      tasks.map_index(3, at => match at {
        0 => salon.put_ignored(salon.tess, `{"kinds":["shrinkage"]}`)
        1 => upload(salon.program, numbers_of_size(60_000))
        else => salon.set_calendar(Schedule { ..in_paris, max_missed_nights: 2 })
      })
    }) else panic("three calls were made")

    // The list's reply shows whether the upload was stored before it.
    was_upload_first = listed.text_at("status") == "suspicious"
    expect uploaded.text_at("verdict") == if was_upload_first { "suspicious" } else { "trusted" }

    expect salon.ignored() == `["shrinkage"]`
    expect salon.shown().int_at("calendar.max_missed_nights") == 2
    expect salon.file(uploaded.text_at("id")).bytes() == numbers_of_size(60_000)
  })
}
