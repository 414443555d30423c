// These tests run the real server on a simulated network, disk and clock. Each begins on Monday
// 2027-03-01, just after 09:00 UTC.
import json
import tasks
import server/scenarios {
  FakeResponse, PeerRequest, PeerResponse, Peers, Reply, TestClient, anonymous, as_user,
  becomes_true, checkpoint, count_files_containing, day, kill, move_clock, peer_address, power_loss,
  run_command, set_disk_fault, set_peer, set_peer_deadline, start, wait,
}
import ./samples {
  Fault, bookings, cut_short, dump, gzipped, json_book, noise, numbers, numbers_of_size,
  numbers_on_day, photo_zip, shuffled, small_backup, stamped, tables, time_of, with_tables,
  zip_by_bzip2, zip_with_password,
}
import ./scenes/pager { Pager, alert_url, expect_alert, statuses_of, statuses_told, with_alerts }
import ./scenes/salon {
  Salon, Schedule, add_salon, closed_on_sundays, expect_damaged, expect_exact_repeat,
  expect_first_warning, expect_trusted, expect_warning, followed_by, friday, in_paris, log_in,
  missed, move_to, open_daily, open_salon, paris, post_sender, program_with_key, sign_up,
  technician_login, too_many, upload, utc, warnings_but_for_blocks, with_server,
}

with Peers = Pager {}

test "an upload, an acceptance or a calendar that changes the status makes one alert"
    with scenarios {
  with_alerts(() => {
    salon = open_salon(in_paris, friday, bookings(30))
    move_to(paris(6, "22:00"))
    cut = cut_short(gzipped(6, bookings(2)))
    alert = expect_alert(salon, "suspicious", () => _ = upload(salon.program, cut))
    shown = salon.shown()
    expect alert.text_at("owner") == "ann"
    messages =
      List.filled_by(shown.int_at("warnings.size"), at => shown.text_at("warnings.{at}.message"))
    expect messages.size > 1 and alert.text_at("text") == """
      The status of ann's sender "ann's appointments" is suspicious.
      {messages.join("\n")}
      The last believable backup is from the night of 2027-03-05.
      """

    second = upload(salon.program, bookings(2)).text_at("id")
    _ = expect_alert(salon, "ok", () => _ = salon.accept(salon.tess, second))

    _ = salon.set_calendar(Schedule { ..in_paris, max_missed_nights: 1 })
    move_to(paris(9, "13:00"))
    _ = expect_alert(salon, "overdue", () => _ = salon.set_calendar(in_paris))
    expect statuses_of(Peers.tries) == ["suspicious", "ok", "overdue"]
  })
}

test "alerts that are refused outlast a kill, and then arrive in order" with scenarios {
  with_alerts(() => {
    salon = open_salon(in_paris, friday, bookings(30))
    Peers.refuses = ""
    move_to(paris(6, "22:00"))
    empty = upload(salon.program, "")
    wait(5m)
    expect empty.status() == 201 and upload(salon.program, bookings(31)).status() == 201

    kill()
    start([])
    expect Peers.tries.size > 1 and statuses_of(Peers.tries).all(it => it == "suspicious")
    Peers.refuses = none
    wait(15m)
    expect statuses_of(Peers.taken) == ["suspicious", "ok"]
    expect Peers.taken[0].body == Peers.tries[0].body
    expect json.parse(Peers.taken[0].body).at("sender").at("warnings").json()
      == empty.json_at("warnings")
  })
}

test "the server doesn't start with a malformed address" with scenarios {
  bad = each("pager", "http://", "ftp://pager.example", "ws://pager.example", "http://a b/")
  scenarios.run(main, autostart: false, settings: ["ALERT_URL={bad}"], () => {
    expect run_command("").exit_code == 2
  })
}

test "time alone makes an alert, and a restart makes no more" with scenarios {
  with_alerts(() => {
    salon = open_salon(in_paris, friday, bookings(30))
    move_to(paris(7, "11:58"))
    wait(119s)
    alert = expect_alert(salon, "overdue", () => {})
    expect alert.text_at("text").contains(alert.text_at("sender.warnings.0.message"))
    expect alert.text_at("text").contains("2027-03-05")

    wait(day)
    start([])
    wait(day)
    move_to(paris(9, "22:00"))
    _ = expect_alert(salon, "ok", () => _ = upload(salon.program, bookings(31)))
    expect statuses_of(Peers.tries) == ["overdue", "ok"]
  })
}

test "a sender that's overdue for only a moment makes both alerts" with scenarios {
  with_alerts(() => {
    salon = open_salon(in_paris, friday, bookings(30))
    move_to(paris(7, "12:00"))
    _ = expect_trusted(upload(salon.program, bookings(31)))
    wait(1m)
    expect statuses_of(Peers.tries) == ["overdue", "ok"]
    expect Peers.tries[0].text_at("sender.last_believable.follows_day") == "2027-03-05"
  })
}

test "a first backup makes no alert, even after one that said there was none" with scenarios {
  with_alerts(() => {
    salon = open_salon(in_paris)
    alert = expect_alert(salon, "overdue", () => move_to(paris(2, "12:00")))
    expect alert.text_at("text").ends_with("There is no believable backup.")
    _ = expect_alert(salon, "no_backup_yet", () => move_to(paris(2, "11:00")))

    _ = expect_trusted(upload(salon.program, bookings(5)))
    start([])
    wait(1m)
    expect Peers.tries.size == 2
  })
}

test "after a time without the setting, each sender gets one alert if it's due any" with scenarios {
  with_alerts(() => {
    (ann, tess) = (sign_up("ann"), log_in("tess"))
    [mended, relapsed, broken, recovered, _silent] =
      List.filled_by(5, _ => add_salon(ann, tess, in_paris)) else panic("there are five")
    for salon in [mended, relapsed] {
      _ = expect_alert(salon, "suspicious", () => _ = upload(salon.program, ""))
    }

    start(["ALERT_URL="])
    for salon in [mended, relapsed, broken, recovered] {
      for file in [[], bookings(5)] { _ = upload(salon.program, file) }
    }

    for salon in [relapsed, broken] { _ = upload(salon.program, "") }
    wait(1m)
    expect Peers.tries.size == 2

    start([alert_url()])
    wait(1m)
    expect Peers.tries[2..].map(it => "/senders/{it.text_at("sender.id")}").sorted()
      == [mended.path, broken.path]
    expect statuses_of(Peers.tries[2..]).sorted() == ["ok", "suspicious"]
  })
}

test "an alert is tried until it gets a 2xx within 10 seconds, and no upload waits for it"
    with scenarios {
  trouble: PeerResponse = each(:down, :stall, :drop, :slow(11s), :status(404), :status(429))
  with_alerts(() => {
    salon = open_salon(in_paris, friday, bookings(30))
    set_peer("pager", trouble)
    since = checkpoint()
    for file in [[], bookings(31), []] { expect upload(salon.program, file).status() == 201 }
    expect checkpoint().at - since.at < 1_000

    wait(5m)
    expect statuses_of(Peers.tries).all(it => it == "suspicious")
    set_peer("pager", :slow(9s))
    wait(16m)
    expect statuses_of(Peers.taken.last_items(3)) == ["suspicious", "ok", "suspicious"]

    delivered = checkpoint()
    wait(20m)
    expect delivered.outgoing_calls("POST").is_empty()
  })
}

type Upset = nothing | crash | clock_goes_back | weeks_pass

test "a refused alert is tried again within a minute, and then at least every 15" with scenarios {
  upset = each(Upset.all)
  with_alerts(() => {
    salon = open_salon(in_paris, friday, bookings(30))
    Peers.refuses = ""
    _ = upload(salon.program, "")
    expect becomes_true(1m, () => Peers.tries.size >= 2)

    wait(1h)
    match upset {
      :nothing => {}
      :crash => {
        power_loss()
        start([])
      }
      :clock_goes_back => move_clock(-36h)
      :weeks_pass => move_clock(day * 60)
    }

    for _ in 0..3 {
      earlier = Peers.tries.size
      expect becomes_true(15m, () => Peers.tries.size > earlier)
    }
  })
}

test "a new alert is posted within a minute of an address that has come back" with scenarios {
  with_alerts(() => {
    salon = open_salon(in_paris, friday, bookings(30))
    Peers.refuses = ""
    _ = upload(salon.program, "")
    wait(1h)
    earlier = Peers.tries.size
    expect becomes_true(15m, () => Peers.tries.size > earlier)
    wait(1s)

    Peers.refuses = none
    _ = upload(salon.program, bookings(31))
    wait(1m)
    expect statuses_of(Peers.taken) == ["suspicious", "ok"]
  })
}

test "a sender's newest 20 alerts wait, and hold up no other sender's" with scenarios {
  with_alerts(() => {
    salon = open_salon(in_paris, friday, bookings(30))
    Peers.refuses = salon.path.trim_prefix("/senders/")
    var believed = List<Text>()
    for days in 31..43 {
      _ = upload(salon.program, "")
      believed.push(expect_trusted(upload(salon.program, bookings(days))))
    }

    other = add_salon(salon.ann, salon.tess, in_paris)
    _ = expect_alert(other, "suspicious", () => _ = upload(other.program, ""))

    Peers.refuses = none
    wait(1m)
    late = Peers.taken[1..]
    expect statuses_of(late) == List<Text>.filled_by(20, at => ["suspicious", "ok"][at % 2])
    expect late.chunks(2).map(pair => pair[1].text_at("sender.last_believable.id")) == believed[2..]
  })
}

shared type Redirector {}

Redirector is Peers {
  fn respond(edit self, _request: PeerRequest) -> FakeResponse {
    FakeResponse { status: 307, headers: [("location", "/elsewhere")] }
  }
}

test "a redirect isn't followed, and doesn't deliver the alert"
    with scenarios, Peers = Redirector {} {
  with_alerts(() => {
    since = checkpoint()
    _ = upload(open_salon(in_paris, friday, bookings(30)).program, "")
    wait(1m)
    calls = since.outgoing_calls("POST")
    expect calls.size > 1 and not calls.any(it => it.contains("elsewhere"))
  })
}

test "an alert holds no key, token or bytes of a backup" with scenarios {
  with_alerts(() => {
    since = checkpoint()
    joined = anonymous().post("/join", "name=ann&password=ann+password", :form)
    salon = add_salon(as_user("ann").with_login(joined), log_in("tess"), in_paris)
    key = salon.tess.post("{salon.path}/key", "\{}").text_at("key")
    program = as_user("program").with_header("authorization", "Bearer {key}")
    _ = expect_trusted(upload(program, "Mrs Dupont at ten, Mr Martin at two"))
    _ = expect_alert(salon, "suspicious", () => _ = upload(program, "Mrs Dupont"))

    expect since.places_reached("appointments") == [:peer("pager")]
    for secret in [key, joined.text_at("token"), "Mrs Dupont"] {
      expect since.places_reached(secret).is_empty()
    }
  })
}

test "uploads, an acceptance and a calendar at the same time leave the last alert true"
    with scenarios {
  with_alerts(() => {
    salon = open_salon(in_paris, friday, bookings(30))
    suspect = upload(salon.program, bookings(2)).text_at("id")
    move_to(paris(9, "13:00"))
    simulate(only: [], () => {
      _ = tasks.map_index(4, at => match at {
        0 => upload(salon.program, "")
        1 => upload(salon.program, bookings(31))
        2 => salon.accept(salon.tess, suspect)
        else => salon.set_calendar(Schedule { ..in_paris, max_missed_nights: 2 })
      })
    })

    wait(1m)
    told = statuses_of(Peers.tries)
    expect told.last() == salon.shown().text_at("status")
    for at in 1..told.size { expect told[at] != told[at - 1] }
  })
}

test "whatever fails, each change of status that was saved is told, in order" with scenarios {
  set_time_limit(5m)
  with_alerts(() => {
    set_peer_deadline("pager", 1s)
    salon = open_salon(in_paris, friday, bookings(30))
    move_to(paris(12, "12:00"))  // It's overdue even if a fault sets the clock back.
    simulate(() => {
      _ = upload(salon.program, "")
      wait(1s)
    })

    wait(10s)  // An upload whose connection was reset may still be being stored.
    was_saved = salon.shown().text_at("status") == "suspicious"
    _ = expect_trusted(upload(salon.program, bookings(31)))
    wait(2m)
    expect statuses_told(salon)
      == if was_saved { ["overdue", "suspicious", "ok"] } else { ["overdue", "ok"] }
  })
}

test "an alert that falls due while the disk is full isn't lost" with scenarios {
  with_alerts(() => {
    salon = open_salon(in_paris, friday, bookings(30))
    set_disk_fault(:full)
    move_to(paris(7, "12:00"))
    wait(5m)
    set_disk_fault(:ok)
    wait(1m)
    expect statuses_told(salon) == ["overdue"]
  })
}
