// Which changes make an alert, and what it holds.
import tasks
import server/scenarios { Peers, anonymous, as_user, checkpoint, day, set_disk_fault, start, wait }
import ../samples { bookings, cut_short, gzipped }
import ./pager { Pager, alert_url, expect_alert, statuses_of, statuses_told, with_alerts }
import ./salon {
  Schedule, add_salon, expect_trusted, friday, in_paris, log_in, move_to, open_salon, paris,
  sign_up, upload,
}

with Peers = Pager {}

test "an upload, an acceptance or a calendar that changes the status makes one alert"
    with scenarios {
  with_alerts(() => {
    salon = open_salon(in_paris, friday, bookings(30))
    move_to(paris(6, "22:00"))
    cut = cut_short(gzipped(6, bookings(2)))
    alert = expect_alert(salon, "suspicious", () => _ = upload(salon.program, cut))
    shown = salon.shown()
    expect alert.text_at("owner") == "ann"
    messages =
      List.filled_by(shown.int_at("warnings.size"), at => shown.text_at("warnings.{at}.message"))
    expect messages.size > 1 and alert.text_at("text") == """
      The status of ann's sender "ann's appointments" is suspicious.
      {messages.join("\n")}
      The last believable backup is from the night of 2027-03-05.
      """

    second = upload(salon.program, bookings(2)).text_at("id")
    _ = expect_alert(salon, "ok", () => _ = salon.accept(salon.tess, second))

    _ = salon.set_calendar(Schedule { ..in_paris, max_missed_nights: 1 })
    move_to(paris(9, "13:00"))
    _ = expect_alert(salon, "overdue", () => _ = salon.set_calendar(in_paris))
    expect statuses_of(Peers.tries) == ["suspicious", "ok", "overdue"]
  })
}

test "time alone makes an alert, and a restart makes no more" with scenarios {
  with_alerts(() => {
    salon = open_salon(in_paris, friday, bookings(30))
    move_to(paris(7, "11:58"))
    wait(119s)
    alert = expect_alert(salon, "overdue", () => {})
    expect alert.text_at("text").contains(alert.text_at("sender.warnings.0.message"))
    expect alert.text_at("text").contains("2027-03-05")

    wait(day)
    start([])
    wait(day)
    move_to(paris(9, "22:00"))
    _ = expect_alert(salon, "ok", () => _ = upload(salon.program, bookings(31)))
    expect statuses_of(Peers.tries) == ["overdue", "ok"]
  })
}

test "a sender that's overdue for only a moment makes both alerts" with scenarios {
  with_alerts(() => {
    salon = open_salon(in_paris, friday, bookings(30))
    move_to(paris(7, "12:00"))
    _ = expect_trusted(upload(salon.program, bookings(31)))
    wait(1m)
    expect statuses_of(Peers.tries) == ["overdue", "ok"]
    expect Peers.tries[0].text_at("sender.last_believable.follows_day") == "2027-03-05"
  })
}

test "a first backup makes no alert, even after one that said there was none" with scenarios {
  with_alerts(() => {
    salon = open_salon(in_paris)
    alert = expect_alert(salon, "overdue", () => move_to(paris(2, "12:00")))
    expect alert.text_at("text").ends_with("There is no believable backup.")
    _ = expect_alert(salon, "no_backup_yet", () => move_to(paris(2, "11:00")))

    _ = expect_trusted(upload(salon.program, bookings(5)))
    start([])
    wait(1m)
    expect Peers.tries.size == 2
  })
}

test "after a time without the setting, each sender gets one alert if it's due any" with scenarios {
  with_alerts(() => {
    (ann, tess) = (sign_up("ann"), log_in("tess"))
    [mended, relapsed, broken, recovered, _silent] =
      List.filled_by(5, _ => add_salon(ann, tess, in_paris)) else panic("there are five")
    for salon in [mended, relapsed] {
      _ = expect_alert(salon, "suspicious", () => _ = upload(salon.program, ""))
    }

    start(["ALERT_URL="])
    for salon in [mended, relapsed, broken, recovered] {
      for file in [[], bookings(5)] { _ = upload(salon.program, file) }
    }

    for salon in [relapsed, broken] { _ = upload(salon.program, "") }
    wait(1m)
    expect Peers.tries.size == 2

    start([alert_url()])
    wait(1m)
    expect Peers.tries[2..].map(it => "/senders/{it.text_at("sender.id")}").sorted()
      == [mended.path, broken.path]
    expect statuses_of(Peers.tries[2..]).sorted() == ["ok", "suspicious"]
  })
}

test "an alert holds no key, token or bytes of a backup" with scenarios {
  with_alerts(() => {
    since = checkpoint()
    joined = anonymous().post("/join", "name=ann&password=ann+password", :form)
    salon = add_salon(as_user("ann").with_login(joined), log_in("tess"), in_paris)
    key = salon.tess.post("{salon.path}/key", "\{}").text_at("key")
    program = as_user("program").with_header("authorization", "Bearer {key}")
    _ = expect_trusted(upload(program, "Mrs Dupont at ten, Mr Martin at two"))
    _ = expect_alert(salon, "suspicious", () => _ = upload(program, "Mrs Dupont"))

    expect since.places_reached("appointments") == [:peer("pager")]
    for secret in [key, joined.text_at("token"), "Mrs Dupont"] {
      expect since.places_reached(secret).is_empty()
    }
  })
}

test "uploads, an acceptance and a calendar at the same time leave the last alert true"
    with scenarios {
  with_alerts(() => {
    salon = open_salon(in_paris, friday, bookings(30))
    suspect = upload(salon.program, bookings(2)).text_at("id")
    move_to(paris(9, "13:00"))
    simulate(only: [], () => {
      _ = tasks.map_index(4, at => match at {
        0 => upload(salon.program, "")
        1 => upload(salon.program, bookings(31))
        2 => salon.accept(salon.tess, suspect)
        else => salon.set_calendar(Schedule { ..in_paris, max_missed_nights: 2 })
      })
    })

    wait(1m)
    told = statuses_of(Peers.tries)
    expect told.last() == salon.shown().text_at("status")
    for at in 1..told.size { expect told[at] != told[at - 1] }
  })
}

test "an alert that falls due while the disk is full isn't lost" with scenarios {
  with_alerts(() => {
    salon = open_salon(in_paris, friday, bookings(30))
    set_disk_fault(:full)
    move_to(paris(7, "12:00"))
    wait(5m)
    set_disk_fault(:ok)
    wait(1m)
    expect statuses_told(salon) == ["overdue"]
  })
}
