// What clients are sent. These have their own types, so that a field that's added to a stored row
// isn't sent by accident.
import json { Json }
import time { Date }
import ./backup { Upload }
import ./calendar { Calendar }
import ./judge { Verdict }
import ./state { Sender }
import ./warning { Kind, Warning }

pub data WarningView is Json { kind: Kind, measured: Int, limit: Int, message: Text }

fn warning_view(warning: Warning) -> WarningView {
  claim result.measured == warning.measured and result.limit == warning.limit
  claim result.message.contains("{warning.measured}") and result.message.contains("{warning.limit}")

  Warning { kind, measured, limit } = warning
  WarningView { kind, measured, limit, message: warning.message() }
}

pub type Standing = trusted | unchanged | suspicious

pub data UploadView is Json {
  id: Text,
  verdict: Standing,
  warnings: List<WarningView> = [],
  received_at: Moment,
  follows_day: Date,
  day_was_closed: Bool,
  size: Int,
  variety: Int,
  sha256: Text,
}

fn upload_view(upload: Upload, verdict: Standing, warnings: [Warning] = []) -> UploadView {
  UploadView {
    id: upload.id,
    verdict,
    warnings: warnings.map(it => warning_view(it)),
    received_at: upload.received_at,
    follows_day: upload.day.date,
    day_was_closed: upload.day.is_closed,
    size: upload.profile.size,
    variety: upload.profile.variety,
    sha256: upload.file.sha256,
  }
}

// The reply to the program that sent an upload.
pub fn receipt(upload: Upload, verdict: Verdict) -> UploadView {
  match verdict {
    :believable(_) => upload_view(upload, :trusted)
    :unchanged => upload_view(upload, :unchanged)
    :suspicious(warnings) => upload_view(upload, :suspicious, warnings)
  }
}

pub data SenderView is Json { id: Text, name: Text, calendar: Calendar }

pub fn sender_view(id: Str, sender: Sender) -> SenderView {
  SenderView { id, name: sender.name, calendar: sender.calendar }
}
