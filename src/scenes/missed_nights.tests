// Nights on which no believable backup comes.
import settings
import server/rules
import server/saved_state
import server/scenarios { power_loss, start }
import ../access
import ../delivery { Address }
import ../main
import ../samples { bookings }
import ../state { Sender, database }
import ./salon {
  Schedule, add_salon, expect_trusted, followed_by, friday, in_paris, log_in, missed, move_to,
  open_salon, paris, sign_up, technician_login, upload, utc, with_server,
}

test "a night is missed at noon on the next day, unless it follows a closed day" with scenarios {
  with_server(() => {
    salon = open_salon(in_paris, friday, bookings(30))
    limits = salon.shown().json_at("limits")
    listed = salon.listed().body

    move_to(paris(7, "11:59"))
    salon.expect_status("ok", 0)
    for (date, wall_clock, count) in [(7, "12:00", 1), (8, "12:00", 1), (9, "12:00", 2)] {
      move_to(paris(date, wall_clock))
      salon.expect_status("overdue", count)
      expect salon.shown().json_at("warnings") == "[{missed(count)}]"
    }

    expect salon.shown().json_at("limits") == limits
    expect salon.listed().body == listed

    move_to(paris(9, "22:00"))
    _ = expect_trusted(upload(salon.program, bookings(31)))
    salon.expect_status("ok", 0)
  })
}

test "only a believable backup makes up for missed nights, and only up to its own" with scenarios {
  with_server(() => {
    salon = open_salon(in_paris, friday, bookings(30))
    move_to(paris(7, "22:00"))
    expect upload(salon.program, bookings(30)).text_at("verdict") == "unchanged"
    salon.expect_status("overdue", 1)

    move_to(paris(8, "22:00"))
    tenth = upload(salon.program, bookings(30)[..bookings(30).size / 10])
    expect tenth.text_at("warnings.0.kind") == "shrinkage" and not tenth.contains("missed")
    salon.expect_status("suspicious", 1)
    expect salon.shown().json_at("warnings") == followed_by(tenth.json_at("warnings"), missed(1))

    move_to(paris(10, "13:00"))
    accepted = salon.accept(salon.tess, tenth.text_at("id"))
    expect accepted.body == salon.shown().body
    salon.expect_status("overdue", 1)
    expect not salon.listed().contains("missed")
  })
}

test "missed nights go by the calendar as it is now" with scenarios {
  with_server(() => {
    salon = open_salon(in_paris, friday, bookings(30))
    move_to(paris(9, "13:00"))
    salon.expect_status("overdue", 2)

    holiday = Schedule { ..in_paris, closed_dates: ["2027-03-06"] }
    _ = salon.set_calendar(holiday)
    salon.expect_status("overdue", 1)

    reply = salon.set_calendar(Schedule { ..holiday, max_missed_nights: 1 })
    expect reply.json_at("warnings") == "[]" and reply.body == salon.shown().body
    salon.expect_status("ok", 1)

    move_to(paris(10, "12:00"))
    expect salon.shown().json_at("warnings") == "[{missed(2, limit: 1)}]"
  })
}

test "a sender that never uploads misses the nights after the one when it was added"
    with scenarios {
  (date, wall_clock) = each((1, "15:00"), (2, "11:59"))
  with_server(() => {
    move_to(paris(date, wall_clock))
    salon = add_salon(sign_up("ann"), log_in("tess"), in_paris)
    move_to(paris(3, "11:59"))
    salon.expect_status("no_backup_yet", 0)
    move_to(paris(3, "12:00"))
    salon.expect_status("overdue", 1)
    expect salon.shown().json_at("last_believable") == "null"
  })
}

test "the night when a sender was added goes by its time zone as it is now" with scenarios {
  with_server(() => {
    move_to(utc(1, "11:00"))
    salon = add_salon(sign_up("ann"), log_in("tess"))
    move_to(utc(3, "13:00"))
    salon.expect_status("overdue", 2)
    _ = salon.set_calendar(Schedule { time_zone: "Europe/Athens" })
    salon.expect_status("overdue", 1)
  })
}

test "a night ends at the salon's noon, even when its clocks go forward" with scenarios {
  with_server(() => {
    salon = open_salon(in_paris, 26, bookings(30))
    move_to(paris(28, "10:59"))  // which is 09:59 UTC
    salon.expect_status("ok", 0)
    move_to(paris(28, "11:00"))
    salon.expect_status("overdue", 1)
  })
}

// With FORGET=yes, this first leaves each sender as an earlier release would have stored it.
fn main_on_earlier_data() -> u8 {
  if Env.get("FORGET") == "yes" {
    forget_when_added() catch _ { return 1 }
  }

  main.main()
}

fn forget_when_added() {
  with settings.Given = settings.give(Address { url: none }), saved_state.Store = database.open() {
    database.change(rules.no_caller(), (state, _) => {
      for (id, stored) in state.senders.all().to_list() {
        state.replace_sender(id, Sender { ..access.read_for_service(stored), added_at: none })
      }
    })

    database.close()
  }
}

test "an earlier release's sender counts from its backup, or else from the night of the upgrade"
    with scenarios {
  scenarios.run(main_on_earlier_data, settings: technician_login, () => {
    salon = open_salon(in_paris, friday, bookings(30))
    silent = add_salon(salon.ann, salon.tess, in_paris)
    move_to(paris(9, "13:00"))
    start(["FORGET=yes"])
    salon.expect_status("overdue", 2)
    silent.expect_status("no_backup_yet", 0)

    power_loss()
    move_to(paris(11, "12:00"))
    start(["FORGET=no"])
    silent.expect_status("overdue", 1)
  })
}
