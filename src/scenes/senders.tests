// Adding senders, setting their calendars, and listing them.
import json
import server/scenarios { Reply, anonymous }
import ../samples { bookings }
import ./salon {
  Schedule, add_salon, in_paris, log_in, move_to, open_salon, paris, post_sender, sign_up, upload,
  with_server,
}

test "only a technician adds a sender, and only for a member" with scenarios {
  with_server(() => {
    (ann, tess) = (sign_up("ann"), log_in("tess"))
    expect post_sender(anonymous(), "ann").status() == 401
    expect post_sender(ann, "ann").status() == 403
    expect post_sender(tess, "nobody").status() == 400
    expect post_sender(tess, "ann").status() == 201
  })
}

test "an owner says when their salon is closed" with scenarios {
  with_server(() => {
    (ann, bo) = (sign_up("ann"), sign_up("bo"))
    path = "/senders/{post_sender(log_in("tess"), "ann").text_at("id")}"
    calendar =
      `{"time_zone":"Europe/Paris","closed_weekdays":["monday"],"closed_dates":["2027-12-25"]}`
    expect ann.put("{path}/calendar", calendar).status() == 200
    expect bo.put("{path}/calendar", `{"time_zone":"UTC"}`).status() == 404
    expect ann.put("{path}/calendar", calendar.replace("Paris", "Atlantis")).status() == 400
    expect ann.put("{path}/calendar", calendar.replace("12-25", "02-30")).status() == 400
    expect ann.get(path).json_at("calendar") == calendar.replace("]}", `],"max_missed_nights":0}`)
  })
}

test "a calendar allows from 0 to 31 missed nights" with scenarios {
  with_server(() => {
    salon = open_salon()
    calendar = `{"time_zone":"UTC","max_missed_nights":N}`
    for allowed in ["0", "31"] {
      reply = salon.ann.put("{salon.path}/calendar", calendar.replace("N", allowed))
      expect reply.json_at("calendar.max_missed_nights") == allowed
    }

    before = salon.shown().body
    for bad in ["32", "-1", "1.5", "null", `"1"`] {
      expect salon.ann.put("{salon.path}/calendar", calendar.replace("N", bad)).status() == 400
    }

    expect salon.shown().body == before
  })
}

test "a calendar has at most 2,000 dates, and a name at most 200 characters" with scenarios {
  extra = each(0, 1)
  with_server(() => {
    salon = open_salon()
    calendar = json.object().put("time_zone", "UTC")
    dates = calendar.put("closed_dates", List.filled(2_000 + extra, "2027-12-25")).finish()
    expect salon.ann.put("{salon.path}/calendar", dates).status() == [200, 400][extra]

    sender = json.object().put("owner", "ann").put("name", "é".repeat(200 + extra))
    named = sender.object("calendar", json.object().put("time_zone", "UTC")).finish()
    expect salon.tess.post("/senders", named).status() == [201, 400][extra]
  })
}

test "an owner sees their own senders, and a technician sees everyone's" with scenarios {
  with_server(() => {
    (ann, bo, tess) = (sign_up("ann"), sign_up("bo"), log_in("tess"))
    ids = ["ann", "bo", "ann"].map(owner => post_sender(tess, owner).text_at("id"))
    expect ann.get("/senders/{ids[0]}").text_at("name") == "ann's appointments"
    expect tess.get("/senders/{ids[0]}").status() == 200
    expect bo.get("/senders/{ids[0]}").status() == 404
    expect tess.get("/senders").int_at("senders.size") == 3

    first = ann.get("/senders?limit=1")
    second = ann.get("/senders?limit=1&after={first.text_at("next")}")
    expect first.int_at("senders.size") == 1 and first.text_at("senders.0.id") == ids[0]
    expect second.text_at("senders.0.id") == ids[2] and second.json_at("next") == "null"
  })
}

fn listed_paths(page: Reply) -> List<Text> {
  List.filled_by(page.int_at("senders.size"), at => "/senders/{page.text_at("senders.{at}.id")}")
}

test "a page has 50 senders, unless it asks for from 1 to 200" with scenarios {
  with_server(() => {
    (ann, tess) = (sign_up("ann"), log_in("tess"))
    paths = List.filled_by(51, _ => "/senders/{post_sender(tess, "ann").text_at("id")}")
    first = ann.get("/senders")
    second = ann.get("/senders?after={first.text_at("next")}")
    expect listed_paths(first) == paths[..50]
    expect listed_paths(second) == paths[50..] and second.json_at("next") == "null"

    expect listed_paths(ann.get("/senders?limit=200")) == paths
    for limit in [0, 201] { expect ann.get("/senders?limit={limit}").status() == 400 }
  })
}

test "the short list has just the senders that need attention, in full pages" with scenarios {
  with_server(() => {
    (ann, bob, tess) = (sign_up("ann"), sign_up("bob"), log_in("tess"))
    var anns = List.filled_by(2, _ => add_salon(ann, tess, in_paris))
    move_to(paris(5, "22:00"))
    for _ in 0..3 { anns.push(add_salon(ann, tess, in_paris)) }
    bobs = add_salon(bob, tess, in_paris)
    _ = anns[2].set_calendar(Schedule { ..in_paris, max_missed_nights: 1 })

    move_to(paris(7, "22:00"))
    for at in [0, 4] { _ = upload(anns[at].program, bookings(5)) }
    _ = upload(anns[3].program, "")
    all = ann.get("/senders")
    expect List.filled_by(5, at => all.text_at("senders.{at}.status"))
      == ["ok", "overdue", "no_backup_yet", "suspicious", "ok"]

    first = ann.get("/senders?needs_attention=true&limit=1")
    second = ann.get("/senders?needs_attention=true&limit=1&after={first.text_at("next")}")
    expect listed_paths(first) == [anns[1].path]
    expect listed_paths(second) == [anns[3].path] and second.json_at("next") == "null"

    expect listed_paths(tess.get("/senders?needs_attention=true"))
      == [anns[1].path, anns[3].path, bobs.path]
    two = tess.get("/senders?needs_attention=true&limit=2")
    rest = tess.get("/senders?needs_attention=true&limit=1&after={two.text_at("next")}")
    expect listed_paths(two) == [anns[1].path, anns[3].path]
    expect listed_paths(rest) == [bobs.path] and rest.json_at("next") == "null"

    expect ann.get("/senders?needs_attention=false").body == all.body
    for bad in ["maybe", "", "1", "on", "TRUE"] {
      expect ann.get("/senders?needs_attention={bad}").status() == 400
    }
  })
}
