// Drawn runs of events, after each of which the server has to agree with a plain model.
import server/scenarios {
  Peers, becomes_true, checkpoint, day, move_clock, peer_address, power_loss, set_peer, start, wait,
}
import ../calendar { AllowedNights, Weekday }
import ../samples { Fault, small_backup }
import ./pager { Pager, statuses_told, with_alerts }
import ./salon {
  Salon, Schedule, closed_on_sundays, followed_by, missed, open_salon, upload, with_server,
}

with Peers = Pager {}

type Recent = Int where 1 <= it <= 3
type Hours = Int where -36 <= it <= 80

type Event =
  | sends(Fault?)
  | night_passes(Fault?, is_closed: Bool)  // which begins with an upload
  | accepts(nth_newest: Recent)
  | allows(AllowedNights)
  | clock_moves(Hours)
  | power_fails
  | address_is_down(Bool)

// With more, a suspicious upload could be pushed out, which the model doesn't know of.
type Events = List<Event> where it.size <= 14

// What its receipt said of an upload.
data Told { id: Text, verdict: Text, warnings: Text, is_empty: Bool, sent_at: Int }

// All that the model knows. `told` has the uploads that are kept, in the order of sending.
data Story {
  told: List<Told> = [],
  closed_weekdays: List<Weekday> = [:sunday],
  allowed_nights: Int = 0,
}

// Calls `after_step` after each thing that may have changed the sender's status.
fn Story.play(edit self, edit salon: Salon, night: Int, event: Event, after_step: fn(Salon)) {
  match event {
    :sends(fault) => @send(salon, night, fault)
    :night_passes(fault, is_closed) => {
      @closed_weekdays = Weekday.all.filter(_ => is_closed)
      @send_calendar(salon)
      after_step(salon)
      @send(salon, night, fault)
      after_step(salon)
      move_clock(day)
    }
    :accepts(nth_newest) => if Size.of(@told.size - nth_newest) is some(chosen) {
      @accept(salon, chosen)
    }
    :allows(nights) => {
      @allowed_nights = nights
      @send_calendar(salon)
    }
    :clock_moves(hours) => {
      move_clock(1h * hours)
      salon.log_in_again()
    }
    :power_fails => {
      power_loss()
      start([])
    }
    :address_is_down(is_down) => {
      _ = peer_address("pager")  // A scene with no ALERT_URL hasn't made it yet.
      set_peer("pager", if is_down { :down } else { :ok }, optional: true)
    }
  }

  after_step(salon)
}

fn Story.send_calendar(self, salon: Salon) {
  closed_weekdays = @closed_weekdays.map(it => "{it.name}")
  _ = salon.set_calendar(Schedule { closed_weekdays, max_missed_nights: @allowed_nights })
}

fn Story.send(edit self, salon: Salon, night: Int, fault: Fault?) {
  sent_at = checkpoint().at
  reply = upload(salon.program, small_backup(night, fault))
  expect reply.status() == 201
  (id, verdict) = (reply.text_at("id"), reply.text_at("verdict"))
  warnings = reply.json_at("warnings")
  if verdict == "unchanged" { @told.retain(it => it.verdict != "unchanged") }
  @told.push(Told { id, verdict, warnings, is_empty: fault == :empty, sent_at })
}

fn Story.accept(edit self, salon: Salon, chosen: Size) {
  reply = salon.accept(salon.tess, @told[chosen].id)
  if @why_refused(chosen) is some(code) {
    expect reply.status() == 409 and reply.text_at("error") == code
  } else {
    expect reply.status() == 200
    @told[chosen] = Told { ..@told[chosen], verdict: "trusted", warnings: "[]" }
  }
}

fn Story.why_refused(self, chosen: Size) -> Text? {
  if @told[chosen].verdict != "suspicious" { return "not_suspicious" }
  if @told[chosen].is_empty { return "empty" }
  if @told[chosen..].any(it => it.verdict == "trusted") { "superseded" } else { none }
}

// The night that a time in milliseconds is in, by UTC. Night 0 follows Monday 2027-03-01.
fn night_at(ms: Int) -> Int { (ms - 1_803_902_400_000).floor_div(day.ms()) }

fn Story.missed_nights(self) -> Int {
  // The sender was added on Monday morning, which is in night -1.
  since = @told.last_where(it => it.verdict == "trusted").map(it => night_at(it.sent_at)) else -1
  var count = 0
  for night in since + 1..night_at(checkpoint().at) {
    if not @closed_weekdays.has(Weekday.all[night.floor_mod(7)]) { count += 1 }
  }

  count
}

fn Story.expect_shown(self, salon: Salon) {
  (shown, count) = (salon.shown(), @missed_nights())
  is_late = count > @allowed_nights
  decisive = @told.last_where(it => it.verdict != "unchanged")
  warnings = decisive?.warnings else "[]"
  expect shown.int_at("missed_nights") == count
  expect shown.json_at("warnings")
    == if is_late { followed_by(warnings, missed(count, @allowed_nights)) } else { warnings }
  expect shown.text_at("status") == match decisive?.verdict {
    some("suspicious") => "suspicious"
    _ if is_late => "overdue"
    none => "no_backup_yet"
    some(_) => "ok"
  }

  if @told.last_where(it => it.verdict == "trusted") is some(believed) {
    expect shown.text_at("last_believable.id") == believed.id
  } else {
    expect shown.json_at("last_believable") == "null"
  }

  listed = salon.listed()
  expect listed.int_at("uploads.size") == @told.size
  for at, it in @told.reversed() {
    expect listed.text_at("uploads.{at}.id") == it.id
    expect listed.text_at("uploads.{at}.verdict") == it.verdict
    expect listed.json_at("uploads.{at}.warnings") == it.warnings
  }
}

// The proofs take a greater id to mean a later upload. This goes by the order of sending.
test "the status, the list and each acceptance follow from the receipts" (events: Events)
    with scenarios {
  with_server(() => {
    var salon = open_salon(closed_on_sundays), story = Story {}
    for at, event in events {
      story.play(edit salon, at + 1, event, _ => {})
      story.expect_shown(salon)
    }
  })
}

test "the address is told of each change of status, but for the first backup" (events: Events)
    with scenarios {
  with_alerts(() => {
    var salon = open_salon(closed_on_sundays), story = Story {}
    var status = "no_backup_yet", changes = List<Text>()
    for at, event in events {
      story.play(edit salon, at + 1, event, now => {
        wait(30s)
        shown = now.shown().text_at("status")
        if shown != status and (status, shown) != ("no_backup_yet", "ok") { changes.push(shown) }
        status = shown
      })
    }

    set_peer("pager", :ok)
    _ = becomes_true(15m, () => statuses_told(salon).size >= changes.size)
    wait(30s)
    expect statuses_told(salon) == changes
  })
}
