// The routes that take backups in, give them back, and accept a suspicious one.
import error
import file_changes
import json { Json }
import server/attachments
import server/http { Request, Response, SignedIn, Staff }
import server/verbs { Verbs }
import ./access
import ./archive
import ./backup { Upload }
import ./history { Refusal }
import ./profile { Meter }
import ./state { database }
import ./views { UploadView }

const max_upload_bytes = 1 << 30

// The history bounds what a sender stores, at well under this. So suspicious uploads can't use up
// the room that a good one needs.
pub const quota_per_sender = attachments.Options { max_bytes_per_owner: 100 * max_upload_bytes }

pub fn add_routes(edit router: http.Router<Text>) {
  for_senders = http.Options {
    caller_kinds: ["team_key"],
    max_body: max_upload_bytes,
    stream_body: true,
    time_limit: 6h,
  }

  // A limit on CPU time would lose an archive that's slow to unpack. That work takes turns with
  // other requests, and is bounded by the file's size and the 1 GiB that it may hold.
  router.any_cpu(unlimited => {
    unlimited.with(for_senders, group => group.write_stream("POST /uploads", receive))
  })

  router.read("GET /senders/:id/uploads", list)
  router.stream("GET /senders/:id/uploads/:upload_id/file", download)
  router.write("POST /senders/:id/uploads/:upload_id/accept", accept)
}

// A suspicious upload is stored too, and gets 201 like any other, so the sender doesn't retry it.
fn receive(key: SignedIn<Text>, edit out: http.Stream, request: Request) {
  sender_id = access.sender_id_of_key(database.members(), key)

  // A slow upload belongs to the night on which it began.
  began_at = Clock.now()

  // The change that saves a file can't read it. So it's measured first, on its way to a temporary
  // file that vanishes when it's closed.
  folder = database.upload_folder()
  spool = file_changes.create_unnamed(folder.path)
  var meter = Meter.new()
  out.each_chunk(request, chunk => {
    meter.add(chunk)
    spool.add(chunk)
  })

  contents = archive.measure_contents(spool)
  profile = if contents is :unpacked(unpacked) { unpacked } else { meter.finish() }

  var copied: Size = 0
  receipt = attachments.create(
    key,
    sender_id,
    folder,
    max_upload_bytes,
    () => spool.next_at(edit copied) catch e { fail e.no_effect_error() },
    database,
    (state, tx, file) => {
      (id, found) = access.sender_of_key(state, tx, key)
      var sender = found
      day = sender.calendar.day_before(began_at)
      upload = Upload {
        id: tx.new_id(),
        received_at: tx.now,
        day,
        file,
        profile,
        is_damaged: contents is :damaged,
      }

      verdict = sender.history.receive(upload)
      state.replace_sender(id, sender)
      views.receipt(upload, verdict)
    },
  )

  out.send(http.json_of(201, receipt))
}

data UploadList is Json { uploads: List<UploadView> }

fn list(caller: SignedIn<Text>, request: Request, id: Str) -> UploadList {
  database.read(request, state => {
    UploadList { uploads: views.upload_views(access.sender(state, caller, id).history) }
  })
}

fn download(
  caller: SignedIn<Text>,
  edit out: http.Stream,
  request: Request,
  id: Str,
  upload_id: Str,
) {
  upload = database.read(request, state => {
    error.found(access.sender(state, caller, id).history.find(upload_id))
  })

  name = "backup-{upload.day.date}"
  attachments.send(
    request,
    database.upload_folder(),
    upload.file,
    "application/octet-stream",
    name,
    edit out,
  )
}

fn accept(technician: Staff<Text>, request: Request, id: Str, upload_id: Str) -> Response {
  caller = http.caller_of_staff(technician)
  database.write(request, technician, (state, tx) => {
    access.permit_technician(tx)
    var sender = access.sender(state, caller, id)
    _ = error.found(sender.history.find(upload_id))
    member = tx.members.get(tx.user_id) else panic("the caller was checked in this change")
    sender.history.accept(upload_id, member.name, tx.now) catch why { fail explain(why) }
    state.replace_sender(id, sender)
    http.json_of(200, views.sender_view(id, sender))
  })
}

fn explain(refusal: Refusal) -> error.Error {
  match refusal {
    :not_suspicious => error.conflict("This upload isn't suspicious.", code: "not_suspicious")
    :empty => error.conflict("An empty file can't be a backup.", code: "empty")
    :superseded => error.conflict("A later backup is already trusted.", code: "superseded")
  }
}
