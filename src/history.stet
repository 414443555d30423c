// The uploads that are kept for one sender. Each verdict has its own room, so an upload can only
// push out one that had the same verdict. A file is deleted when its upload leaves the history.
import server/store
import ./backup { Acceptance, Suspect, Trusted, Upload }
import ./judge { judge, Verdict }
import ./normal { Limits }
import ./retention
import ./warning { Ignorable, Warning }

pub const suspects_kept = 14

// Both lists are in order, oldest first.
pub type History {
  pub readonly trusted: List<Trusted> = [],
  pub readonly suspects: List<Suspect> = [],
  pub readonly last_unchanged: Upload? = none,
}
  claim every it in @trusted { it.upload.profile.size > 0 }
  claim every it in @suspects { not it.warnings.is_empty() }

pub History is store.Row
pub History is Equal

pub fn History.new() -> History { History {} }

pub fn History.receive(edit self, upload: Upload, ignored: [Ignorable] = []) -> Verdict {
  claim result == judge(old @trusted, upload, ignored)

  // A suspicious or unchanged upload removes no trusted backup, and teaches nothing.
  claim if result is not :believable(_) {
    @trusted == old @trusted and @limits() == (old self).limits()
  }

  // A believable one becomes the latest, and only those that are due to leave make room for it.
  claim if result is :believable(day_of_work) {
    @last_believable()?.upload == upload
      and @trusted == retention.after_adding(old @trusted, upload, day_of_work)
  }

  // The others are kept too, in case they turn out to be right.
  claim if result is :suspicious(warnings) { @suspects.last() == Suspect { upload, warnings } }
  claim if result is :unchanged { @last_unchanged == upload }

  // Each pushes out only its own kind.
  claim if result is :suspicious(_) {
    @suspects[..@suspects.size - 1] == (old @suspects).last_items(13)
  } else {
    @suspects == old @suspects
  }

  claim result is :unchanged or @last_unchanged == old @last_unchanged

  // The newest upload's warnings are the open ones, except that an unchanged upload clears none.
  claim if (old self).is_all_before(upload.id) {
    @open_warnings() == match result {
      :believable(_) => []
      :unchanged => (old self).open_warnings()
      :suspicious(warnings) => warnings
    }
  }

  verdict = judge(@trusted, upload, ignored)
  match verdict {
    :believable(day_of_work) => {
      // This step only speeds up the proof that no trusted backup is empty.
      prove every it in @trusted + [Trusted { upload, day_of_work }] { it.upload.profile.size > 0 }
      @trusted = retention.after_adding(@trusted, upload, day_of_work)
    }
    :suspicious(warnings) => {
      @suspects.remove_range(0, max(@suspects.size + 1 - suspects_kept, 0))  // to make room
      @suspects.push(Suspect { upload, warnings })
    }
    :unchanged => @last_unchanged = upload
  }

  verdict
}

pub type Refusal = not_suspicious | empty | superseded

// Makes a suspicious upload the last believable backup, and the start of a new normal.
pub fn History.accept(edit self, id: Str, technician: Str, now: Moment) {
  claim if fails { self == old self }

  // Even this removes no trusted backup. The next believable upload makes room.
  claim if succeeds {
    @trusted.size == (old @trusted).size + 1 and @trusted[..@trusted.size - 1] == old @trusted
  }

  // It's refused for just these reasons.
  spec chosen = (old @suspects).first_where(it => it.upload.id == id)
  claim if chosen is some(suspect) {
    if suspect.upload.profile.size == 0 {
      fails Refusal.empty
    } else if (old @trusted).last() is some(believed) and believed.upload.id > id {
      fails Refusal.superseded
    } else {
      succeeds
    }
  } else {
    fails Refusal.not_suspicious
  }

  // That very upload moves to the trusted ones, with what was overruled, and no other is touched.
  claim if succeeds and chosen is some(suspect) {
    acceptance = Acceptance { by: technician, at: now, warnings: suspect.warnings }
    @trusted.last() == Trusted { upload: suspect.upload, day_of_work: none, acceptance }
  }

  claim if succeeds and (old @suspects).find_where(it => it.upload.id == id) is some(moved) {
    @suspects == (old @suspects).without(moved) and @last_unchanged == old @last_unchanged
  }

  // Accepting the newest suspicious upload clears the warnings. An older one leaves them open.
  claim if succeeds and (old @suspects).last() is some(newest) and newest.upload.id > id {
    @open_warnings() == newest.warnings
  }

  claim if succeeds and (old self).is_newest_suspect(id) { @open_warnings().is_empty() }

  // It alone now says what's normal.
  claim if succeeds { @limits() == normal.learn(@trusted.last_items(1)) }

  // What would hurt the owner: a last believable backup that's older than the one they had.
  claim if (old @trusted).last() is some(was) {
    @trusted.last() is some(latest) and latest.upload.id >= was.upload.id
  }

  at = @suspects.find_where(it => it.upload.id == id) else fail Refusal.not_suspicious
  if @suspects[at].upload.profile.size == 0 { fail Refusal.empty }

  // Otherwise the last believable backup would go back in time.
  if @has_trusted_after(@suspects[at].upload) { fail Refusal.superseded }

  Suspect { upload, warnings } = @suspects.remove(at)
  @trusted.push(Trusted { upload, acceptance: Acceptance { by: technician, at: now, warnings } })
}

pub fn History.limits(self) -> Limits { normal.learn(@trusted) }

pub fn History.last_believable(self) -> read Trusted? { @trusted.last() }

pub fn History.find(self, id: Str) -> Upload? {
  claim if result is some(found) { found.id == id and @keeps(found) }
  claim if result is none {
    every upload: Upload { upload.id != id or not @keeps(upload) }
  }

  if @trusted.first_where(it => it.upload.id == id) is some(it) { return it.upload }
  if @suspects.first_where(it => it.upload.id == id) is some(it) { return it.upload }
  if @last_unchanged?.id == id { @last_unchanged } else { none }
}

pub spec fn History.keeps(self, upload: Upload) -> Bool {
  @trusted.any(it => it.upload == upload)
    or @suspects.any(it => it.upload == upload)
    or @last_unchanged == upload
}

// What's wrong with the sender now. Only a later trusted backup clears it.
pub fn History.open_warnings(self) -> List<Warning> {
  claim if @suspects.last() is some(newest) {
    is_outdone = @trusted.last() is some(believed) and believed.upload.id > newest.upload.id
    result == if is_outdone { [] } else { newest.warnings }
  } else {
    result.is_empty()
  }

  suspect = @suspects.last() else return []
  if @has_trusted_after(suspect.upload) { [] } else { suspect.warnings }
}

fn History.has_trusted_after(self, upload: Upload) -> Bool {
  @last_believable() is some(latest) and latest.upload.id > upload.id
}

spec fn History.is_all_before(self, id: Str) -> Bool {
  @trusted.all(it => it.upload.id < id) and @suspects.all(it => it.upload.id < id)
}

spec fn History.is_newest_suspect(self, id: Str) -> Bool {
  @suspects.last()?.upload.id == id
    and every at in 0..@suspects.size - 1 { @suspects[at].upload.id < id }
}
