// What clients are sent. These have their own types, so that a field that's added to a stored row
// isn't sent by accident.
import json { Json }
import time { Date }
import ./backup { Trusted, Upload }
import ./calendar { Calendar }
import ./history { History }
import ./judge { Verdict }
import ./normal { Limits }
import ./state { Sender }
import ./warning { Kind, Warning }

pub data WarningView is Json { kind: Kind, measured: Int, limit: Int, message: Text }

fn warning_view(warning: Warning) -> WarningView {
  claim result.measured == warning.measured and result.limit == warning.limit
  claim result.message.contains("{warning.measured}") and result.message.contains("{warning.limit}")

  Warning { kind, measured, limit } = warning
  WarningView { kind, measured, limit, message: warning.message() }
}

pub data AcceptanceView is Json { by: Text, at: Moment, overruled: List<WarningView> }

pub type Standing = trusted | unchanged | suspicious

pub data UploadView is Json {
  id: Text,
  verdict: Standing,
  warnings: List<WarningView> = [],
  received_at: Moment,
  follows_day: Date,
  day_was_closed: Bool,
  size: Int,
  variety: Int,
  sha256: Text,
  accepted: AcceptanceView? = none,
}

fn upload_view(upload: Upload, verdict: Standing, warnings: [Warning] = []) -> UploadView {
  UploadView {
    id: upload.id,
    verdict,
    warnings: warnings.map(it => warning_view(it)),
    received_at: upload.received_at,
    follows_day: upload.day.date,
    day_was_closed: upload.day.is_closed,
    size: upload.file.blob.size,
    variety: upload.profile.variety,
    sha256: upload.file.sha256,
  }
}

fn trusted_view(trusted: Trusted) -> UploadView {
  accepted = trusted.acceptance.map(it => {
    AcceptanceView {
      by: it.by,
      at: it.at,
      overruled: it.warnings.map(warning => warning_view(warning)),
    }
  })

  UploadView { ..upload_view(trusted.upload, :trusted), accepted }
}

// The reply to the program that sent an upload.
pub fn receipt(upload: Upload, verdict: Verdict) -> UploadView {
  match verdict {
    :believable(_) => upload_view(upload, :trusted)
    :unchanged => upload_view(upload, :unchanged)
    :suspicious(warnings) => upload_view(upload, :suspicious, warnings)
  }
}

// Every upload that's kept, newest first.
pub fn upload_views(history: History) -> List<UploadView> {
  var views = history.trusted.map(it => trusted_view(it))
  for it in history.suspects { views.push(upload_view(it.upload, :suspicious, it.warnings)) }
  if history.last_unchanged is some(it) { views.push(upload_view(it, :unchanged)) }
  views.sorted_by(it => it.id[..]).reversed()
}

pub type Status = no_backup_yet | ok | suspicious

pub data SenderView {
  id: Text,
  name: Text,
  status: Status,
  warnings: List<WarningView>,
  last_believable: UploadView?,
  limits: Limits,
  calendar: Calendar,
}

pub SenderView is Json { writes_null = true }

pub fn sender_view(id: Str, sender: Sender) -> SenderView {
  // The owner is shown the newest trusted backup, and never any other upload in its place.
  claim result.last_believable?.id == sender.history.trusted.last()?.upload.id

  warnings = sender.history.open_warnings().map(it => warning_view(it))
  last_believable = sender.history.last_believable().map(it => trusted_view(it))
  SenderView {
    id,
    name: sender.name,
    status: if not warnings.is_empty() {
      :suspicious
    } else if last_believable is none {
      :no_backup_yet
    } else {
      :ok
    },
    warnings,
    last_believable,
    limits: sender.history.limits(),
    calendar: sender.calendar,
  }
}
