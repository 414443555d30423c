// An archive is judged by its contents, and by how many of its files are empty.
import codec
import sha256
import server/scenarios
import ../packings { FolderChoice, Packing, folder_packings }
import ../samples { Fault, numbers, small_backup, time_of }
import ../zip_writer { zipped }
import ./salon {
  Salon, add_salon, closed_on_sundays, expect_trusted, expect_warning, open_salon, too_many, upload,
  warnings_but_for_blocks, with_server,
}

type PackedNights = List<(Fault?, Packing)> where it.size <= 7

// Blocks and empty files depend on where each file ends, so those are compared with a twin that
// sends the same files.
test "a sender that packs its backups is told just what one that doesn't is" (nights: PackedNights)
    with scenarios {
  with_server(() => {
    salon = open_salon(closed_on_sundays)
    plain_salon = add_salon(salon.ann, salon.tess, closed_on_sundays)
    twin_salon = add_salon(salon.ann, salon.tess, closed_on_sundays)
    for at, (fault, packing) in nights {
      file = packing.pack(at + 1, [small_backup(at + 1, fault)])
      plain = upload(plain_salon.program, small_backup(at + 1, fault))
      files = packing.files_out([small_backup(at + 1, fault)])
      is_one_file = files is [only] and not only.is_empty()
      twin = upload(
        twin_salon.program,
        if is_one_file { files[0] } else { folder_packings[0].pack(1, files) },
      )
      packed = salon.night(file)
      for field in ["verdict", "variety"] { expect packed.json_at(field) == plain.json_at(field) }
      expect warnings_but_for_blocks(packed).filter(it => not it.contains("empty_files"))
        == warnings_but_for_blocks(plain)
      expect packed.json_at("warnings") == twin.json_at("warnings")

      (shown, plain_shown) = (salon.shown(), plain_salon.shown())
      expect shown.json_at("limits") == twin_salon.shown().json_at("limits")
      for limit in ["min_size", "min_variety", "max_variety", "max_damaged"] {
        expect shown.int_at("limits.{limit}") == plain_shown.int_at("limits.{limit}")
      }

      expect packed.int_at("size") == file.size
      expect packed.text_at("sha256") == codec.hex(sha256.sha256(file))
      expect salon.file(packed.text_at("id")).bytes() == file
    }
  })
}

// The numbers up to `last`, and some empty files.
fn with_empty_files(last: Int, count: Size) -> List<List<u8>> {
  [numbers(1, last)] + List.filled(count, List<u8>())
}

fn Salon.max_empty_files(self) -> Text { @shown().json_at("limits.max_empty_files") }

test "an archive may have as many empty files as a trusted one, or more if that's ignored"
    with scenarios {
  packing = each(folder_packings)
  with_server(() => {
    salon = open_salon()
    salon.close_only(["2027-03-03"])
    expect salon.max_empty_files() == "null"
    for (night, count) in [(1, 2), (2, 0)] {
      files = with_empty_files(20_000 + 1_000 * night, count)
      _ = expect_trusted(salon.night(packing.pack(night, files)))
      expect salon.max_empty_files() == "2"
    }

    with_three =
      [3, 4, 5].map(night => packing.pack(night, with_empty_files(19_000 + 1_000 * night, 3)))
    expect salon.night(with_three[0]).text_at("verdict") == "unchanged"
    expect_warning(salon.night(with_three[1]), "empty_files", 3, 2)

    salon.ignore(["empty_files"])
    _ = expect_trusted(salon.night(with_three[2]))
    expect salon.max_empty_files() == "3"
  })
}

test "empty files are only counted, so one may empty while another fills" with scenarios {
  (empty, hundred) = (List<u8>(), numbers(1, 100))
  zips = [(1, empty, hundred), (2, hundred, empty), (3, empty, empty)].map(
    ((night, notes, staff)) => {
      bookings = numbers(1, 20_000 + 1_000 * night)
      zipped(time_of(night), [("bookings", bookings), ("notes", notes), ("staff", staff)])
    }
  )

  with_server(() => {
    salon = open_salon()
    for zip in zips[..2] { _ = expect_trusted(salon.night(zip)) }
    expect_warning(salon.night(zips[2]), "empty_files", 2, 1)
  })
}

type EmptyFiles = Int where 0 <= it <= 3

data FolderNight {
  packing: FolderChoice,
  empty_files: EmptyFiles,
  is_frozen: Bool,
  is_closed: Bool,
  is_ignored: Bool,
  is_accepted: Bool,
}

type FolderNights = List<FolderNight> where it.size <= 9

// The model is from the requirements alone.
test "just the archives with more empty files than the trusted ones are warned of" (
  nights: FolderNights,
) with scenarios {
  with_server(() => {
    salon = open_salon()
    var counts = List<Int>(), believed_lines = 5_000
    for at, night in nights {
      salon.close_only(if night.is_closed { ["2027-03-0{at + 1}"] } else { [] })
      salon.ignore(if night.is_ignored { ["empty_files"] } else { [] })
      is_repeat = night.is_frozen and not counts.is_empty()
      lines = if is_repeat { believed_lines } else { 5_000 + 200 * at }
      files = with_empty_files(lines, night.empty_files)
      reply = salon.night(folder_packings[night.packing].pack(at + 1, files))

      var warnings: List<Text> = if is_repeat { ["sameness"] } else { [] }
      if counts.max() is some(limit) and night.empty_files > limit and not night.is_ignored {
        warnings.push(too_many("empty_files", "Empty files", night.empty_files, limit))
      }

      if is_repeat and night.is_closed {
        expect reply.text_at("verdict") == "unchanged"
      } else if warnings.is_empty() {
        _ = expect_trusted(reply)
        counts.push(night.empty_files)
        believed_lines = lines
      } else {
        expect reply.text_at("verdict") == "suspicious"
        expect warnings_but_for_blocks(reply) == warnings
        if night.is_accepted {
          expect salon.accept(salon.tess, reply.text_at("id")).status() == 200
          counts = [night.empty_files]
          believed_lines = lines
        }
      }

      expect salon.max_empty_files() == (counts.max().map(it => "{it}") else "null")
    }
  })
}
