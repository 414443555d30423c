// Posting alerts to an address that may be wrong, down or slow.
import json
import server/scenarios {
  FakeResponse, PeerRequest, PeerResponse, Peers, becomes_true, checkpoint, day, kill, move_clock,
  peer_address, power_loss, run_command, set_peer, set_peer_deadline, start, wait,
}
import ../main
import ../samples { bookings }
import ./pager { Pager, expect_alert, statuses_of, statuses_told, with_alerts }
import ./salon {
  add_salon, expect_trusted, friday, in_paris, move_to, open_salon, paris, technician_login, upload,
}

with Peers = Pager {}

// test/settings.sh checks that it makes no data folder either.
test "the server doesn't start with a malformed address" with scenarios {
  bad = each(
    "pager",
    "http://",
    "ftp://pager.example",
    "ws://pager.example",
    "http://a b/",
    "http://tess@127.0.0.1:9/a",
    "http://127.0.0.1:9/a#b",
  )
  scenarios.run(main.main, autostart: false, settings: ["ALERT_URL={bad}"], () => {
    ended = run_command("")
    expect ended.exit_code == 2 and ended.stderr.contains("ALERT_URL")
  })
}

test "alerts that are refused outlast a kill, and then arrive in order" with scenarios {
  with_alerts(() => {
    salon = open_salon(in_paris, friday, bookings(30))
    Peers.refuses = ""
    move_to(paris(6, "22:00"))
    empty = upload(salon.program, "")
    wait(5m)
    expect empty.status() == 201 and upload(salon.program, bookings(31)).status() == 201

    kill()
    start([])
    expect Peers.tries.size > 1 and statuses_of(Peers.tries).all(it => it == "suspicious")
    Peers.refuses = none
    wait(15m)
    expect statuses_of(Peers.taken) == ["suspicious", "ok"]
    expect Peers.taken[0].body == Peers.tries[0].body
    expect json.parse(Peers.taken[0].body).at("sender").at("warnings").json()
      == empty.json_at("warnings")
  })
}

// Of two addresses, the first refuses every alert.
shared type TwoAddresses { first: List<PeerRequest> = [], second: List<PeerRequest> = [] }

TwoAddresses is Peers {
  fn respond(edit self, request: PeerRequest) -> FakeResponse {
    if request.peer == "first" { @first.push(request) } else { @second.push(request) }
    FakeResponse { status: if request.peer == "first" { 500 } else { 204 } }
  }
}

test "a waiting alert outlasts a time with no address, and goes to the next one"
    with scenarios, Peers = TwoAddresses {} {
  first_url = "ALERT_URL={peer_address("first")}"
  scenarios.run(main.main, settings: technician_login + [first_url[..]], () => {
    expect upload(open_salon().program, "").status() == 201
    expect becomes_true(1m, () => not Peers.first.is_empty())

    kill()
    (tried, since) = (copy Peers.first, checkpoint())
    start(["ALERT_URL="])
    wait(20m)
    expect since.outgoing_calls("POST").is_empty()

    kill()
    start(["ALERT_URL={peer_address("second")}"])
    wait(15m)
    expect Peers.second.map(it => it.body) == [tried[0].body]
    expect Peers.second[0].text_at("id") == tried[0].text_at("id")
    expect Peers.first.size == tried.size
  })
}

test "an alert is tried until it gets a 2xx within 10 seconds, and no upload waits for it"
    with scenarios {
  trouble: PeerResponse = each(:down, :stall, :drop, :slow(11s), :status(404), :status(429))
  with_alerts(() => {
    salon = open_salon(in_paris, friday, bookings(30))
    set_peer("pager", trouble)
    since = checkpoint()
    for file in [[], bookings(31), []] { expect upload(salon.program, file).status() == 201 }
    expect checkpoint().at - since.at < 1_000

    wait(5m)
    expect statuses_of(Peers.tries).all(it => it == "suspicious")
    set_peer("pager", :slow(9s))
    wait(16m)
    expect statuses_of(Peers.taken.last_items(3)) == ["suspicious", "ok", "suspicious"]

    delivered = checkpoint()
    wait(20m)
    expect delivered.outgoing_calls("POST").is_empty()
  })
}

type Upset = nothing | crash | clock_goes_back | weeks_pass

test "a refused alert is tried again within a minute, and then at least every 15" with scenarios {
  upset = each(Upset.all)
  with_alerts(() => {
    salon = open_salon(in_paris, friday, bookings(30))
    Peers.refuses = ""
    _ = upload(salon.program, "")
    expect becomes_true(1m, () => Peers.tries.size >= 2)

    wait(1h)
    match upset {
      :nothing => {}
      :crash => {
        power_loss()
        start([])
      }
      :clock_goes_back => move_clock(-36h)
      :weeks_pass => move_clock(day * 60)
    }

    for _ in 0..3 {
      earlier = Peers.tries.size
      expect becomes_true(15m, () => Peers.tries.size > earlier)
    }
  })
}

test "a new alert is posted within a minute of an address that has come back" with scenarios {
  with_alerts(() => {
    salon = open_salon(in_paris, friday, bookings(30))
    Peers.refuses = ""
    _ = upload(salon.program, "")
    wait(1h)
    earlier = Peers.tries.size
    expect becomes_true(15m, () => Peers.tries.size > earlier)
    wait(1s)

    Peers.refuses = none
    _ = upload(salon.program, bookings(31))
    wait(1m)
    expect statuses_of(Peers.taken) == ["suspicious", "ok"]
  })
}

test "a sender's newest 20 alerts wait, and hold up no other sender's" with scenarios {
  with_alerts(() => {
    salon = open_salon(in_paris, friday, bookings(30))
    Peers.refuses = salon.path.trim_prefix("/senders/")
    var believed = List<Text>()
    for days in 31..43 {
      _ = upload(salon.program, "")
      believed.push(expect_trusted(upload(salon.program, bookings(days))))
    }

    other = add_salon(salon.ann, salon.tess, in_paris)
    _ = expect_alert(other, "suspicious", () => _ = upload(other.program, ""))

    Peers.refuses = none
    wait(1m)
    late = Peers.taken[1..]
    expect statuses_of(late) == List<Text>.filled_by(20, at => ["suspicious", "ok"][at % 2])
    expect late.chunks(2).map(pair => pair[1].text_at("sender.last_believable.id")) == believed[2..]
  })
}

shared type Redirector {}

Redirector is Peers {
  fn respond(edit self, _request: PeerRequest) -> FakeResponse {
    FakeResponse { status: 307, headers: [("location", "/elsewhere")] }
  }
}

test "a redirect isn't followed, and doesn't deliver the alert"
    with scenarios, Peers = Redirector {} {
  with_alerts(() => {
    since = checkpoint()
    _ = upload(open_salon(in_paris, friday, bookings(30)).program, "")
    wait(1m)
    calls = since.outgoing_calls("POST")
    expect calls.size > 1 and not calls.any(it => it.contains("elsewhere"))
  })
}

test "whatever fails, each change of status that was saved is told, in order" with scenarios {
  set_time_limit(5m)
  with_alerts(() => {
    set_peer_deadline("pager", 1s)
    salon = open_salon(in_paris, friday, bookings(30))
    move_to(paris(12, "12:00"))  // It's overdue even if a fault sets the clock back.
    simulate(() => {
      _ = upload(salon.program, "")
      wait(1s)
    })

    wait(10s)  // An upload whose connection was reset may still be being stored.
    was_saved = salon.shown().text_at("status") == "suspicious"
    _ = expect_trusted(upload(salon.program, bookings(31)))
    wait(2m)
    expect statuses_told(salon)
      == if was_saved { ["overdue", "suspicious", "ok"] } else { ["overdue", "ok"] }
  })
}
