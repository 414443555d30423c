// Files that shrink, at once or slowly, and accepting a real change.
import tasks
import server/scenarios { power_loss, start }
import ../samples { bookings, gzipped, noise, time_of }
import ../tar_writer { tarred }
import ../zip_writer { zipped }
import ./salon {
  Salon, expect_first_warning, expect_trusted, expect_warning, open_salon, upload, with_server,
}

test "a warning states the measurement and the limit" with scenarios {
  with_server(() => {
    salon = open_salon()
    _ = salon.night(bookings(30)[..1_000])
    reply = salon.night("")
    expect_first_warning(reply, "shrinkage", 0, 700)
    expect reply.text_at("warnings.0.message")
      == "Shrinkage: measured 0 bytes, below the limit of 700."
  })
}

test "an archive of nothing is an empty file" with scenarios {
  file = each(
    gzipped(1, ""),
    zipped(time_of(1), []),
    zipped(time_of(1), [("bookings.csv", [])]),
    gzipped(1, tarred(time_of(1), [:folder("salon"), :file("salon/bookings.csv", [])])),
    // This is what `tar czf` leaves if the folder that it's given is missing.
    gzipped(1, tarred(time_of(1), [])),
    tarred(time_of(1), []),
  )
  with_server(() => {
    salon = open_salon()
    reply = salon.night(file)
    expect_warning(reply, "shrinkage", 0, 1)
    expect reply.int_at("size") == file.size

    refusal = salon.accept(salon.tess, reply.text_at("id"))
    expect refusal.status() == 409 and refusal.text_at("error") == "empty"
  })
}

// Sends a file of 100,000 bytes, and cuts it by 4% on each of the next 16 nights. Returns the first
// upload's id, and what's left of the file.
fn Salon.waste_away(self) -> (Text, List<u8>) {
  var file = copy bookings(200)[..100_000]
  first = expect_trusted(@night(file))
  for _ in 0..16 {
    file.truncate(file.size * 96 / 100)
    _ = expect_trusted(@night(file))
  }

  expect file.size == 52_035 and @shown().int_at("limits.min_size") == 50_001
  (first, file)
}

test "a file that wastes away is warned of while a full copy is still kept" with scenarios {
  with_server(() => {
    salon = open_salon()
    (first, file) = salon.waste_away()
    reply = salon.night(file[..file.size * 96 / 100])
    expect_warning(reply, "shrinkage", 49_953, 50_001)
    expect salon.file(first).bytes() == bookings(200)[..100_000]

    accepted = salon.accept(salon.tess, reply.text_at("id"))
    expect accepted.int_at("limits.min_size") == 34_968
  })
}

test "half of the largest backup is too little, and one byte more is enough" with scenarios {
  with_server(() => {
    salon = open_salon()
    (_, file) = salon.waste_away()
    expect_warning(salon.night(file[..50_000]), "shrinkage", 50_000, 50_001)
    _ = expect_trusted(salon.night(file[..50_001]))
  })
}

test "a technician accepts a real change as the new normal" with scenarios {
  with_server(() => {
    salon = open_salon()
    old_program = salon.night(bookings(100)).text_at("id")
    _ = salon.night(bookings(20, seed: 2))
    changed = salon.night(bookings(21, seed: 2))
    id = changed.text_at("id")
    expect changed.text_at("verdict") == "suspicious"
    expect salon.accept(salon.ann, id).status() == 403
    expect salon.accept(salon.program, id).status() == 401
    expect salon.accept(salon.tess, "nothing").status() == 404
    expect salon.accept(salon.tess, id).status() == 200
    expect salon.accept(salon.tess, id).status() == 409

    shown = salon.shown()
    expect shown.text_at("status") == "ok" and shown.text_at("last_believable.id") == id
    expect shown.text_at("last_believable.accepted.by") == "tess"
    expect shown.json_at("last_believable.accepted.overruled") == changed.json_at("warnings")
    expect salon.night(bookings(22, seed: 2)).text_at("verdict") == "trusted"
    expect salon.file(id).bytes() == bookings(21, seed: 2)
    expect salon.file(old_program).bytes() == bookings(100)
  })
}

test "an older backup has no say in the limits, even once the accepted one is removed"
    with scenarios {
  with_server(() => {
    salon = open_salon()
    first = expect_trusted(upload(salon.program, bookings(200)[..100_000]))
    changed = upload(salon.program, bookings(40, seed: 2)[..20_000])
    expect changed.text_at("verdict") == "suspicious"
    expect salon.accept(salon.tess, changed.text_at("id")).status() == 200

    ids = List.filled_by(32, at => {
      expect_trusted(upload(salon.program, bookings(40, seed: u64(3 + at))[..20_000]))
    })

    power_loss()
    start([])
    expect salon.trusted_ids() == [first] + ids[2..]
    expect salon.shown().int_at("limits.min_size") == 14_000
  })
}

test "when a good upload races an acceptance, the later one decides what's normal" with scenarios {
  with_server(() => {
    salon = open_salon()
    _ = salon.night(bookings(10))
    suspect = salon.night(noise(9_000)).text_at("id")
    (accepted, uploaded) = simulate(only: [], () => {
      tasks.all(() => salon.accept(salon.tess, suspect), () => upload(salon.program, bookings(11)))
    })

    believed = salon.shown().text_at("last_believable.id")
    if accepted.status() == 200 {
      expect uploaded.text_at("verdict") == "suspicious" and believed == suspect
    } else {
      expect accepted.status() == 409 and believed == uploaded.text_at("id")
    }
  })
}
