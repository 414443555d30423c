import ./samples { bookings, noise, stamped, upload_of }

// A sound sender's file. Nothing is booked on Sundays.
fn export(night: Int) -> List<u8> { stamped(night, bookings(30 + night - night / 7)) }

fn sound_history(nights: Int) -> History {
  var history = History.new()
  for night in 1..=nights {
    verdict = history.receive(upload_of(night, export(night)))
    expect if night % 7 == 0 { verdict is :unchanged } else { verdict is :believable(_) }
  }

  history
}

test "a sound sender is never warned about, and keeps its newest 30 backups" {
  history = sound_history(49)
  kept = List.filled_by(34, at => at + 15).filter(night => night % 7 != 0)
  expect history.trusted.map(it => it.upload) == kept.map(night => upload_of(night, export(night)))
  expect history.suspects.is_empty() and history.open_warnings().is_empty()
}

type Fault = empty | frozen | restamped | encrypted

fn faulty_export(fault: Fault, night: Int, last_good_night: Int) -> List<u8> {
  good = export(last_good_night)
  match fault {
    :empty => []
    :frozen => good
    :restamped => stamped(night, good.cut('\n').1 else panic("it has a stamp"))
    :encrypted => noise(good.size, u64(night))
  }
}

test "months of bad uploads push out no good copy, and the warning lasts through each Sunday" {
  (fault, before) = (each(Fault.all), sound_history(36))
  var history = copy before
  for night in 37..100 {
    _ = history.receive(upload_of(night, faulty_export(fault, night, 36)))
    expect not history.open_warnings().is_empty()
  }

  expect history.trusted == before.trusted and history.trusted.size == 30
  expect history.suspects.size == 14

  expect history.receive(upload_of(100, export(37))) is :believable(_)
  expect history.open_warnings().is_empty()
}

// Whatever comes between them, the sound uploads get the verdicts that they'd have had alone.
test "suspicious uploads make no difference to the ones that follow" (faults: [Fault?; 5]) {
  var history = sound_history(3), undisturbed = copy history
  for at, fault in faults {
    night = at + 4
    good = upload_of(night, stamped(night, bookings(30 + night)), minutes_late: 5)
    if fault is some(it) {
      _ = history.receive(upload_of(night, faulty_export(it, night, 3)))
    }

    expect history.receive(good) == undisturbed.receive(good)
  }

  expect history.trusted == undisturbed.trusted
}
