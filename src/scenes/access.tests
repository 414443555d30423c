// Who may do what, and that no customer learns of another's backups.
import tasks
import server/access_test { Customer }
import server/request_search
import server/scenarios { anonymous, wait }
import server/two_worlds
import ../samples { bookings }
import ./salon {
  Salon, add_salon, closed_on_sundays, log_in, open_salon, post_sender, program_given,
  program_with_key, sign_up, upload, with_server,
}

test "only a sender's newest key can upload, and it can do nothing else" with scenarios {
  with_server(() => {
    salon = open_salon()
    expect salon.program.get(salon.path).status() == 401
    expect upload(salon.ann, "backup").status() == 401
    expect salon.ann.post("{salon.path}/key", `{"password":"ann password"}`).status() == 403
    expect salon.tess.post("/senders/nobody/key", `{"password":"tess password"}`).status() == 404

    replacement = program_with_key(salon.tess, salon.path)
    expect upload(salon.program, "backup").status() == 401
    expect upload(replacement, "backup").status() == 201
  })
}

test "ten minutes after logging in, a technician needs their password to issue a key"
    with scenarios {
  with_server(() => {
    (_, tess) = (sign_up("ann"), log_in("tess"))
    path = "/senders/{post_sender(tess, "ann").text_at("id")}/key"
    first = tess.post(path, `{}`)
    expect first.status() == 201

    wait(11m)
    refusal = tess.post(path, `{}`)
    expect refusal.status() == 403 and refusal.text_at("error") == "bad_password"
    expect upload(program_given(first), "backup").status() == 201

    second = tess.post(path, `{"password":"tess password"}`)
    expect second.status() == 201
    expect upload(program_given(first), "backup").status() == 401
    expect upload(program_given(second), "backup").status() == 201
  })
}

test "a key that's replaced during its upload stores nothing" with scenarios {
  with_server(() => {
    salon = open_salon()
    (reply, _) = tasks.all(
      () => upload(salon.program.with_slow_body(10s), bookings(5)),
      () => {
        wait(5s)
        program_with_key(salon.tess, salon.path)
      },
    )

    expect reply.status() == 401
    expect salon.listed().int_at("uploads.size") == 0
  })
}

test "a replaced key's open uploads don't shut out the new key" with scenarios {
  with_server(() => {
    salon = open_salon()
    stolen = salon.program.with_slow_body(10s)
    (statuses, reply) = tasks.all(
      () => tasks.map_index(64, _ => upload(stolen, "junk").status()),
      () => {
        wait(5s)
        upload(program_with_key(salon.tess, salon.path, "mended program"), bookings(5))
      },
    )

    expect reply.text_at("verdict") == "trusted" and statuses.all(it => it == 401)
  })
}

// The next two tests find each route by themselves.
fn set_up_customer(name: Str) -> Customer {
  (owner, spare, tess) = (sign_up(name), log_in(name), log_in("tess"))
  Salon { program, path, .. } = add_salon(owner, tess, closed_on_sundays)
  _ = owner.put("{path}/calendar", `{"time_zone":"UTC","closed_dates":["2027-12-25"]}`)
  _ = upload(program, "{name}'s bookings")
  _ = tess.post("{path}/uploads/{upload(program, name).text_at("id")}/accept", "")
  _ = upload(program, "x")
  _ = tess.put("{path}/ignored_warnings", `{"kinds":["few_shared"]}`)
  Customer {
    people: [owner, program],
    staff: [tess],
    staff_only: [
      "POST /senders",
      "POST /senders/:id/key",
      "PUT /senders/:id/ignored_warnings",
      "POST /senders/:id/uploads/:upload_id/accept",
    ],
    refused: [(program, "/* except /uploads /join /login /healthz")],
    leavers: [(spare, spare.new_request("POST", "/logout", ""))],
  }
}

test "each route keeps customers apart" with scenarios {
  set_time_limit(5m)
  access_test.run(with_server, set_up_customer)
}

test "no sequence of requests breaks a rule" (seed: request_search.Seed) with scenarios {
  request_search.run(with_server, seed, set_up_customer)
}

type Secret = another_sender | good_upload | bad_upload | acceptance

test "no reply to another customer or their key depends on Ann's backups" with scenarios {
  set_time_limit(5m)
  secret = each(Secret.all)
  two_worlds.run(with_server, worlds => {
    (salon, bo) = (open_salon(), sign_up("bo"))
    bos_program = add_salon(bo, salon.tess).program
    _ = upload(bos_program, bookings(4))
    _ = salon.night(bookings(4))
    suspect = salon.night(bookings(1)).text_at("id")
    _ = worlds.secretly(
      owner: salon.ann,
      outsiders: [bo, bos_program, anonymous()],
      () => match secret {
        :another_sender => post_sender(salon.tess, "ann")
        :good_upload => upload(salon.program, bookings(5))
        :bad_upload => upload(salon.program, "broken")
        :acceptance => salon.accept(salon.tess, suspect)
      },
    )

    // The very file that Ann may have sent.
    _ = upload(bos_program, bookings(5))
    worlds.also_get(["/senders?limit=1", "/senders?needs_attention=true"])
  })
}
