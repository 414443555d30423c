// Archives that can't be unpacked whole.
import server/scenarios
import ../packings { Exporter, Harm, Packing }
import ../samples {
  Fault, cut_short, gzipped, numbers_on_day, photo_zip, small_backup, zip_by_bzip2,
  zip_with_password,
}
import ./salon { expect_damaged, expect_warning, open_salon, with_server }

test "a gzip that's cut short is damaged, and has shrunk to its own size" with scenarios {
  with_server(() => {
    salon = open_salon()
    for night in 1..=5 { _ = salon.night(gzipped(night, numbers_on_day(night))) }
    expect salon.shown().int_at("limits.min_size") == 18_476

    whole = gzipped(6, numbers_on_day(6))
    cut = whole[..whole.size - 100]
    reply = salon.night(cut)
    expect_damaged(reply)
    expect reply.text_at("warnings.1.kind") == "shrinkage"
    expect reply.int_at("warnings.1.measured") == cut.size
    expect reply.int_at("warnings.1.limit") == 18_476
    expect salon.file(reply.text_at("id")).bytes() == cut
  })
}

test "a damaged archive is suspicious even as a first upload" with scenarios {
  var bad_photo = photo_zip(1)
  bad_photo[200_000] ^= 1
  first_entry = copy Exporter.gnu_tar.backup(1, numbers_on_day(1))[..25_088]
  file = each(
    cut_short(gzipped(1, numbers_on_day(1)), 1),
    bad_photo,
    copy first_entry,
    gzipped(1, first_entry),
    cut_short(zip_with_password),
  )

  with_server(() => {
    reply = open_salon().night(file)
    expect_warning(reply, "damaged", 1, 0)
  })
}

// test/archives.sh sends the gzip that holds more than 1 GiB.
test "a password, another method or a likeness to a zip isn't damage" with scenarios {
  file = each(copy zip_with_password, copy zip_by_bzip2, concat(["PK,name\n", numbers_on_day(1)]))
  with_server(() => {
    expect open_salon().night(file).text_at("verdict") == "trusted"
  })
}

test "a closed day doesn't excuse a zip that's the same but for a ruined directory" with scenarios {
  var ruined = copy zip_with_password
  ruined[ruined.size - 22] = 0
  with_server(() => {
    salon = open_salon()
    salon.close_only(["2027-03-02"])
    expect salon.night(zip_with_password).text_at("verdict") == "trusted"
    reply = salon.night(ruined)
    expect_warning(reply, "damaged", 1, 0)
  })
}

test "once a technician accepts a damaged archive, damage is normal until a whole one comes"
    with scenarios {
  with_server(() => {
    salon = open_salon()
    expect salon.night(photo_zip(1)).text_at("verdict") == "trusted"
    cut = salon.night(cut_short(photo_zip(2)))
    expect_damaged(cut)
    expect salon.shown().int_at("limits.max_damaged") == 0

    accepted = salon.accept(salon.tess, cut.text_at("id"))
    expect accepted.status() == 200 and accepted.int_at("limits.max_damaged") == 1
    expect salon.night(cut_short(photo_zip(3))).text_at("verdict") == "trusted"
    expect salon.shown().int_at("limits.max_damaged") == 1

    expect salon.night(photo_zip(4)).text_at("verdict") == "trusted"
    expect salon.shown().int_at("limits.max_damaged") == 0
    expect_damaged(salon.night(cut_short(photo_zip(5))))
  })
}

data Night { fault: Fault?, packing: Packing, harm: Harm?, is_closed: Bool, is_accepted: Bool }

type Nights = List<Night> where it.size <= 7

test "just the damaged archives are warned of, unless the last believable backup is one" (
  nights: Nights,
) with scenarios {
  with_server(() => {
    salon = open_salon()
    var is_believed_damaged = false
    for at, night in nights {
      salon.close_only(if night.is_closed { ["2027-03-0{at + 1}"] } else { [] })
      whole = night.packing.pack(at + 1, [small_backup(at + 1, night.fault)])
      file = if night.harm is some(harm) { night.packing.harm(whole, harm) } else { whole }
      reply = salon.night(file)
      if night.harm is not none and not is_believed_damaged {
        expect_damaged(reply)
      } else {
        expect not reply.json_at("warnings").contains("damaged")
      }

      id = reply.text_at("id")
      if reply.text_at("verdict") == "trusted"
          or (night.is_accepted and salon.accept(salon.tess, id).status() == 200) {
        is_believed_damaged = night.harm is not none
      }

      expect salon.shown().int_at("limits.max_damaged") == if is_believed_damaged { 1 } else { 0 }
      expect salon.file(id).bytes() == file
    }
  })
}
