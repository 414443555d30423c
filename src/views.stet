// What clients are sent. These have their own types, so that a field that's added to a stored row
// isn't sent by accident.
import json { Json }
import time { Date }
import ./backup { Trusted, Upload }
import ./calendar { Calendar }
import ./history { History }
import ./judge { Verdict }
import ./normal { Limits }
import ./state { Sender }
import ./status { Status }
import ./warning { Ignorable, Kind, Warning }

pub data WarningView is Json { kind: Kind, measured: Int, limit: Int, message: Text }

fn warning_view(warning: Warning) -> WarningView {
  claim result.states(warning)

  Warning { kind, measured, limit } = warning
  WarningView { kind, measured, limit, message: warning.message() }
}

spec fn WarningView.states(self, warning: Warning) -> Bool {
  @kind == warning.kind
    and @measured == warning.measured
    and @limit == warning.limit
    and @message == warning.message()
    and @message.contains("{warning.measured}")
    and @message.contains("{warning.limit}")
}

pub spec fn state_all(views: [WarningView], warnings: [Warning]) -> Bool {
  views.size == warnings.size and every at in 0..views.size { views[at].states(warnings[at]) }
}

pub data AcceptanceView is Json { by: Text, at: Moment, overruled: List<WarningView> }

pub type Standing = trusted | unchanged | suspicious

pub data UploadView is Json {
  id: Text,
  verdict: Standing,
  warnings: List<WarningView> = [],
  received_at: Moment,
  follows_day: Date,
  day_was_closed: Bool,
  size: Int,
  variety: Int,
  sha256: Text,
  accepted: AcceptanceView? = none,
}

spec fn UploadView.shows(self, upload: Upload, verdict: Standing, warnings: [Warning]) -> Bool {
  @id == upload.id
    and @verdict == verdict
    and state_all(@warnings, warnings)
    and @received_at == upload.received_at
    and @follows_day == upload.day.date
    and @day_was_closed == upload.day.is_closed
    and @size == upload.file.blob.size
    and @sha256 == upload.file.sha256
    and @variety == upload.profile.variety
}

spec fn UploadView.shows_trusted(self, trusted: Trusted) -> Bool {
  @shows(trusted.upload, :trusted, []) and match (@accepted, trusted.acceptance) {
    (some(shown), some(real)) =>
      shown.by == real.by and shown.at == real.at and state_all(shown.overruled, real.warnings)
    (none, none) => true
    else => false
  }
}

fn upload_view(upload: Upload, verdict: Standing, warnings: [Warning] = []) -> UploadView {
  claim result.shows(upload, verdict, warnings) and result.accepted is none

  UploadView {
    id: upload.id,
    verdict,
    warnings: warnings.map(it => warning_view(it)),
    received_at: upload.received_at,
    follows_day: upload.day.date,
    day_was_closed: upload.day.is_closed,
    size: upload.file.blob.size,
    variety: upload.profile.variety,
    sha256: upload.file.sha256,
  }
}

fn trusted_view(trusted: Trusted) -> UploadView {
  claim result.shows_trusted(trusted)

  accepted = trusted.acceptance.map(it => {
    AcceptanceView {
      by: it.by,
      at: it.at,
      overruled: it.warnings.map(warning => warning_view(warning)),
    }
  })

  UploadView { ..upload_view(trusted.upload, :trusted), accepted }
}

// The reply to the program that sent an upload.
pub fn receipt(upload: Upload, verdict: Verdict) -> UploadView {
  claim match verdict {
    :believable(_) => result.shows(upload, :trusted, [])
    :unchanged => result.shows(upload, :unchanged, [])
    :suspicious(warnings) => result.shows(upload, :suspicious, warnings)
  }

  match verdict {
    :believable(_) => upload_view(upload, :trusted)
    :unchanged => upload_view(upload, :unchanged)
    :suspicious(warnings) => upload_view(upload, :suspicious, warnings)
  }
}

// Every upload that's kept, newest first.
pub fn upload_views(history: History) -> List<UploadView> {
  // Each is there with its own verdict and warnings, and nothing else is.
  claim every it in history.trusted {
    any view in result { view.shows_trusted(it) }
  }

  claim every it in history.suspects {
    any view in result { view.shows(it.upload, :suspicious, it.warnings) }
  }

  claim if history.last_unchanged is some(it) {
    any view in result { view.shows(it, :unchanged, []) }
  }

  claim result.size
    == history.trusted.size
      + history.suspects.size
      + if history.last_unchanged is none { 0 } else { 1 }
  claim every view in result {
    history.trusted.any(it => view.shows_trusted(it))
      or history.suspects.any(it => view.shows(it.upload, :suspicious, it.warnings))
      or (history.last_unchanged is some(it) and view.shows(it, :unchanged, []))
  }

  claim every at in 1..result.size { result[at - 1].id >= result[at].id }

  var views = history.trusted.map(it => trusted_view(it))
  for it in history.suspects { views.push(upload_view(it.upload, :suspicious, it.warnings)) }
  if history.last_unchanged is some(it) { views.push(upload_view(it, :unchanged)) }
  views.sorted_by(it => it.id[..]).reversed()
}

pub data SenderView {
  id: Text,
  name: Text,
  status: Status,
  warnings: List<WarningView>,
  missed_nights: Int,
  last_believable: UploadView?,
  limits: Limits,
  calendar: Calendar,
  ignored_warnings: List<Ignorable>,
}

pub SenderView is Json { writes_null = true }

pub fn sender_view(id: Str, sender: Sender, now: Moment) -> SenderView {
  // The owner is shown the newest trusted backup, and never any other upload in its place.
  claim if sender.history.trusted.last() is some(newest) {
    result.last_believable is some(shown) and shown.shows_trusted(newest)
  } else {
    result.last_believable is none
  }

  claim state_all(result.warnings, status.warnings(sender, now))
  claim (result.status is :suspicious) == not sender.history.open_warnings().is_empty()
  spec is_late = result.missed_nights > sender.calendar.max_missed_nights
  claim (result.status is :overdue) == (is_late and sender.history.open_warnings().is_empty())
  claim result.status == status.of(sender, now)
  claim result.missed_nights == status.missed_nights(sender, now)
  claim result.limits == normal.learn(sender.history.trusted)
  claim result.id == id and result.name == sender.name and result.calendar == sender.calendar
  claim result.ignored_warnings == sender.ignored_warnings

  // What would hurt the owner: being told that all is well when the newest upload wasn't, when
  // there's no backup, or when too many nights have gone by without one.
  claim if is_late { result.status is not :ok | :no_backup_yet }
  claim (result.status is :ok)
    == (not is_late
      and sender.history.trusted.last() is some(believed)
      and if sender.history.suspects.last() is some(suspect) {
        believed.upload.id > suspect.upload.id
      })

  SenderView {
    id,
    name: sender.name,
    status: status.of(sender, now),
    warnings: status.warnings(sender, now).map(it => warning_view(it)),
    missed_nights: status.missed_nights(sender, now),
    last_believable: sender.history.last_believable().map(it => trusted_view(it)),
    limits: sender.history.limits(),
    calendar: sender.calendar,
    ignored_warnings: sender.ignored_warnings,
  }
}
