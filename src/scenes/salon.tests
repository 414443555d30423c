// The helpers that the scenes in this folder share. A scene runs the real server on a simulated
// network, disk and clock, and begins on Monday 2027-03-01, just after 09:00 UTC.
import json { Json }
import time
import server/scenarios { Reply, TestClient, anonymous, as_user, checkpoint, day, move_clock }
import ../main

pub const technician_login: [Str] = ["TECHNICIAN_NAME=tess", "TECHNICIAN_PASSWORD=tess password"]

pub fn with_server(scene: fn()) { scenarios.run(main.main, settings: technician_login, scene) }

pub fn sign_up(name: Str) -> TestClient {
  as_user(name).with_login(anonymous().post("/join", "name={name}&password={name}+password", :form))
}

pub fn log_in(name: Str) -> TestClient {
  as_user(name)
    .with_login(anonymous().post("/login", "name={name}&password={name}+password", :form))
}

pub const friday = 5  // of March

// A time in March 2027.
pub fn utc(day_of_march: Int, wall_clock: Str) -> Moment {
  time.parse("2027-03-{day_of_march.zero_pad(2)}T{wall_clock}:00Z") else panic("not a time")
}

// The same, on the clock that Paris keeps until the 28th.
pub fn paris(day_of_march: Int, wall_clock: Str) -> Moment { utc(day_of_march, wall_clock) - 1h }

pub fn move_to(moment: Moment) { move_clock(moment - Moment.from_ms(checkpoint().at)) }

// A calendar as a client sends it. A field that's none is left out.
pub data Schedule {
  time_zone: Text = "UTC",
  closed_weekdays: List<Text>? = none,
  closed_dates: List<Text>? = none,
  max_missed_nights: Int? = none,
}

pub Schedule is Json

pub const open_daily = Schedule {}
pub const closed_on_sundays = Schedule { closed_weekdays: ["sunday"] }
pub const in_paris = Schedule { ..closed_on_sundays, time_zone: "Europe/Paris" }

pub fn post_sender(client: TestClient, owner: Str, calendar: Schedule = open_daily) -> Reply {
  sender = json.object().put("owner", owner).put("name", "{owner}'s appointments")
  client.post("/senders", sender.put("calendar", calendar).finish())
}

// Gives the sender at this path a new key, and returns the program that has it.
pub fn program_with_key(technician: TestClient, path: Str, name: Str = "program") -> TestClient {
  program_given(technician.post("{path}/key", `{"password":"tess password"}`), name)
}

// The program that has the key in this reply.
pub fn program_given(issued: Reply, name: Str = "program") -> TestClient {
  as_user(name).with_header("authorization", "Bearer {issued.text_at("key")}")
}

// A sender, with its owner, its technician and the program that has its key.
pub data Salon { ann: TestClient, tess: TestClient, program: TestClient, path: Text }

// Most scenes begin here. Ann joins and gets a sender on the morning of this day of March. When
// this returns it's 21:00 UTC, and any first backup has just been trusted.
pub fn open_salon(calendar: Schedule = open_daily, date: Int = 1, backup: [u8]? = none) -> Salon {
  move_clock(day * (date - 1))
  salon = add_salon(sign_up("ann"), log_in("tess"), calendar)
  move_to(utc(date, "21:00"))
  if backup is some(contents) { _ = expect_trusted(upload(salon.program, contents)) }
  salon
}

// Gives someone who has joined a sender, and leaves the clock alone.
pub fn add_salon(owner: TestClient, tess: TestClient, calendar: Schedule = open_daily) -> Salon {
  path = "/senders/{post_sender(tess, owner.name, calendar).text_at("id")}"
  Salon { ann: owner, tess, program: program_with_key(tess, path, "{owner.name}'s program"), path }
}

// A session lasts 30 days.
pub fn Salon.log_in_again(edit self) { (@ann, @tess) = (log_in(@ann.name), log_in("tess")) }

pub fn upload(program: TestClient, contents: [u8]) -> Reply {
  program.call_with_bytes("POST", "/uploads", contents)
}

// Uploads tonight's backup, and moves on to the next night.
pub fn Salon.night(self, contents: [u8]) -> Reply {
  reply = upload(@program, contents)
  expect reply.status() == 201
  move_clock(day)
  reply
}

pub fn Salon.upload_on(self, day_of_march: Int, contents: [u8]) -> Reply {
  move_to(utc(day_of_march, "21:00"))
  upload(@program, contents)
}

// What its owner is shown.
pub fn Salon.shown(self) -> Reply { @ann.get(@path) }
pub fn Salon.listed(self) -> Reply { @ann.get("{@path}/uploads") }
pub fn Salon.file(self, id: Str) -> Reply { @ann.get("{@path}/uploads/{id}/file") }

// Oldest first.
pub fn Salon.trusted_ids(self) -> List<Text> {
  listed = @listed()
  List
    .filled_by(listed.int_at("uploads.size"), at => "uploads.{at}")
    .filter(it => listed.text_at("{it}.verdict") == "trusted")
    .map(it => listed.text_at("{it}.id"))
    .reversed()
}

pub fn Salon.accept(self, client: TestClient, id: Str) -> Reply {
  client.post("{@path}/uploads/{id}/accept", "")
}

pub fn Salon.set_calendar(self, calendar: Schedule) -> Reply {
  reply = @ann.put("{@path}/calendar", json.encode(calendar))
  expect reply.status() == 200
  reply
}

// Replaces the calendar with one that's closed on just these dates.
pub fn Salon.close_only(self, dates: [Text]) {
  _ = @set_calendar(Schedule { closed_dates: copy dates })
}

pub fn Salon.put_ignored(self, client: TestClient, body: Str) -> Reply {
  client.put("{@path}/ignored_warnings", body)
}

pub fn Salon.ignore(self, kinds: [Str]) {
  reply = @put_ignored(@tess, json.object().put("kinds", kinds).finish())
  expect reply.status() == 200 and reply.body == @shown().body
}

pub fn Salon.expect_status(self, status: Str, missed_nights: Int) {
  shown = @shown()
  expect shown.text_at("status") == status and shown.int_at("missed_nights") == missed_nights
}

// Returns the upload's id.
pub fn expect_trusted(reply: Reply) -> Text {
  expect reply.text_at("verdict") == "trusted"
  reply.text_at("id")
}

pub fn expect_first_warning(reply: Reply, kind: Str, measured: Int, limit: Int) {
  expect reply.text_at("verdict") == "suspicious" and reply.text_at("warnings.0.kind") == kind
  expect reply.int_at("warnings.0.measured") == measured
  expect reply.int_at("warnings.0.limit") == limit
}

// The upload has this warning, and no other.
pub fn expect_warning(reply: Reply, kind: Str, measured: Int, limit: Int) {
  expect_first_warning(reply, kind, measured, limit)
  expect reply.int_at("warnings.size") == 1
}

pub fn expect_exact_repeat(reply: Reply) {
  expect_warning(reply, "sameness", 0, reply.int_at("warnings.0.limit"))
}

pub fn expect_damaged(reply: Reply) { expect_first_warning(reply, "damaged", 1, 0) }

// Just the kind of a warning about blocks, and all of any other.
pub fn warnings_but_for_blocks(reply: Reply) -> List<Text> {
  List.filled_by(reply.int_at("warnings.size"), at => {
    kind = reply.text_at("warnings.{at}.kind")
    if kind is "few_shared" | "sameness" { kind } else { reply.json_at("warnings.{at}") }
  })
}

// The JSON of a warning about a count.
pub fn too_many(kind: Str, title: Str, count: Int, limit: Int) -> Text {
  json.object()
    .put("kind", kind)
    .put("measured", count)
    .put("limit", limit)
    .put("message", "{title}: measured {count}, above the limit of {limit}.")
    .finish()
}

pub fn missed(count: Int, limit: Int = 0) -> Text {
  too_many("missed", "Missed nights", count, limit)
}

// The JSON of a list of warnings, with one more at its end.
pub fn followed_by(warnings: Str, last: Str) -> Text {
  if warnings == "[]" { "[{last}]" } else { "{warnings.trim_suffix("]")},{last}]" }
}
