// These tests run the real server on a simulated network, disk and clock. Each begins on Monday
// 2027-03-01, just after 09:00 UTC.
import json
import server/access_test { Customer }
import server/request_search
import server/scenarios { Reply, TestClient, anonymous, as_user }

fn with_server(scene: fn()) {
  scenarios.run(
    main,
    settings: ["TECHNICIAN_NAME=tess", "TECHNICIAN_PASSWORD=tess password"],
    scene,
  )
}

fn sign_up(name: Str) -> TestClient {
  as_user(name).with_login(anonymous().post("/join", "name={name}&password={name}+password", :form))
}

fn log_in(name: Str) -> TestClient {
  as_user(name)
    .with_login(anonymous().post("/login", "name={name}&password={name}+password", :form))
}

fn add_sender(client: TestClient, owner: Str) -> Reply {
  calendar = json.object().put("time_zone", "UTC").put("closed_weekdays", ["sunday"])
  sender = json.object().put("owner", owner).put("name", "{owner}'s salon")
  client.post("/senders", sender.object("calendar", calendar).finish())
}

test "only a technician adds a sender, and only for a member" with scenarios {
  with_server(() => {
    (ann, tess) = (sign_up("ann"), log_in("tess"))
    expect add_sender(anonymous(), "ann").status() == 401
    expect add_sender(ann, "ann").status() == 403
    expect add_sender(tess, "nobody").status() == 400
    expect add_sender(tess, "ann").status() == 201
  })
}

test "an owner sees their own senders, and a technician sees everyone's" with scenarios {
  with_server(() => {
    (ann, bo, tess) = (sign_up("ann"), sign_up("bo"), log_in("tess"))
    ids = ["ann", "bo", "ann"].map(owner => add_sender(tess, owner).text_at("id"))
    expect ann.get("/senders/{ids[0]}").text_at("name") == "ann's salon"
    expect tess.get("/senders/{ids[0]}").status() == 200
    expect bo.get("/senders/{ids[0]}").status() == 404
    expect tess.get("/senders").int_at("senders.size") == 3

    first = ann.get("/senders?limit=1")
    second = ann.get("/senders?limit=1&after={first.text_at("next")}")
    expect first.int_at("senders.size") == 1 and first.text_at("senders.0.id") == ids[0]
    expect second.text_at("senders.0.id") == ids[2] and second.json_at("next") == "null"
  })
}

test "an owner says when their salon is closed" with scenarios {
  with_server(() => {
    (ann, bo) = (sign_up("ann"), sign_up("bo"))
    path = "/senders/{add_sender(log_in("tess"), "ann").text_at("id")}"
    calendar =
      `{"time_zone":"Europe/Paris","closed_weekdays":["monday"],"closed_dates":["2027-12-25"]}`
    expect ann.put("{path}/calendar", calendar).status() == 200
    expect bo.put("{path}/calendar", `{"time_zone":"UTC"}`).status() == 404
    expect ann.put("{path}/calendar", calendar.replace("Paris", "Atlantis")).status() == 400
    expect ann.put("{path}/calendar", calendar.replace("12-25", "02-30")).status() == 400
    expect ann.get(path).json_at("calendar") == calendar
  })
}

// The next tests find each route by themselves.
fn set_up_customer(name: Str) -> Customer {
  (owner, spare, tess) = (sign_up(name), log_in(name), log_in("tess"))
  path = "/senders/{add_sender(tess, name).text_at("id")}"
  _ = owner.put("{path}/calendar", `{"time_zone":"UTC","closed_dates":["2027-12-25"]}`)
  Customer {
    people: [owner],
    staff: [tess],
    staff_only: ["POST /senders"],
    leavers: [(spare, spare.new_request("POST", "/logout", ""))],
  }
}

test "each route keeps customers apart" with scenarios {
  set_time_limit(5m)
  access_test.run(with_server, set_up_customer)
}

test "no sequence of requests breaks a rule" (seed: request_search.Seed) with scenarios {
  request_search.run(with_server, seed, set_up_customer)
}
