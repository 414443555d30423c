// The routes that take backups in, give them back, and accept a suspicious one.
import error
import file_changes
import io
import json { Json }
import server/api_keys
import server/attachments
import server/http { Request, Response, SignedIn, Staff }
import server/saved_state { Tx }
import server/slots
import server/verbs { Verbs }
import ./access
import ./archive { Contents }
import ./backup { Upload }
import ./history { Refusal }
import ./judge { judge }
import ./meter { Meter }
import ./profile { Profile }
import ./state { database, Sender, State }
import ./views { UploadView }

const max_upload_bytes = 1 << 30

// The history bounds what a sender stores, at 80 files and those just accepted, which is well under
// this. So suspicious uploads can't use up the room that a good one needs.
pub const quota_per_sender = attachments.Options { max_bytes_per_owner: 135 * max_upload_bytes }

// Each open upload holds a temporary file, which the quota doesn't count. This is by key and not by
// sender, so that a stolen key's uploads can't shut out the key that replaces it.
const open_uploads = slots.Limit { name: "open uploads", max_per_key: 64 }

pub fn add_routes(edit router: http.Router<Text>) {
  router.read("GET /senders/:id/uploads", list)
  router.stream("GET /senders/:id/uploads/:upload_id/file", download)
  router.write("POST /senders/:id/uploads/:upload_id/accept", accept)
}

pub fn add_key_routes(edit router: http.Router<Text>) {
  // A key can only upload. It's never sent a file, and reads no sender as a person does.
  claim before http.Router.adds(_, route, _) { route.text == "POST /uploads" }
  claim never uses attachments.send
  claim never uses access.read_sender

  // Nor does it wait for the address that alerts go to.
  claim never uses Http

  for_senders = http.Options {
    caller_kinds: ["team_key"],
    max_body: max_upload_bytes,
    stream_body: true,
    time_limit: 6h,
  }

  // A limit on CPU time would lose an archive that's slow to unpack. That work takes turns with
  // other requests, and is bounded by the file's size and the 1 GiB that it may hold.
  router.any_cpu(unlimited => {
    unlimited.with(for_senders, group => group.write_stream("POST /uploads", receive))
  })
}

// A suspicious upload is stored too, and gets 201 like any other, so the sender doesn't retry it.
fn receive(key: SignedIn<Text>, edit out: http.Stream, request: Request) {
  if is_form(request) {
    fail error.new(415, "Send the bare file as the body, and not a form.", code: "form_upload")
  }

  receipt = slots.try_run(open_uploads, key.id, () => store_body(key, edit out, request))
    else fail error.new(429, "This key has too many uploads open.", code: "too_many_uploads")
  out.send(http.json_of(201, receipt))
}

// `request.media_type` would turn a backup away if its header were repeated, or weren't UTF-8.
fn is_form(request: Request) -> Bool {
  content_type = request.header_bytes("content-type") catch error.Error { status: 400, .. } {
    return request.headers_to_forward(["content-type"]).any(line => is_form_type(line.1))
  }

  content_type is some(it) and is_form_type(it)
}

fn is_form_type(content_type: [u8]) -> Bool {
  content_type.cut(';').0.trim().equals_no_case_ascii("multipart/form-data")
}

fn store_body(key: SignedIn<Text>, edit out: http.Stream, request: Request) -> UploadView {
  sender_id = access.sender_id_of_key(database.members(), key)

  // A slow upload belongs to the night on which it began.
  began_at = Clock.now()

  // The change that saves a file can't read it. So it's measured first, on its way to a temporary
  // file that vanishes when it's closed.
  folder = database.upload_folder()
  spool = file_changes.create_unnamed(folder.path)
  var meter = Meter.new()
  out.each_chunk(request, chunk => {
    meter.add(chunk)
    spool.add(chunk)
  })

  contents = unpack_in_turn(key, spool)
  profile = if contents is :unpacked(unpacked) { unpacked } else { meter.finish() }

  var copied: Size = 0
  attachments.create(
    key,
    sender_id,
    folder,
    max_upload_bytes,
    () => spool.next_at(edit copied) catch e { fail e.no_effect_error() },
    database,
    (state, tx, file) => {
      arrival = Arrival { began_at, file, profile, is_damaged: contents is :damaged }
      record(edit state, edit tx, key, arrival)
    },
  )
}

// A few KB can take seconds and tens of MB to unpack, so a key has one file unpacked at a time.
fn unpack_in_turn(key: SignedIn<Text>, file: io.File) -> Contents {
  slots.run_when_free("unpacking {key.id}", () => 1, forever, () => archive.measure_contents(file))
    else fail error.unavailable("the upload was canceled")
}

// What's known of an upload before its sender is read.
data Arrival { began_at: Moment, file: attachments.File, profile: Profile, is_damaged: Bool }

// This is all that a key does to the tables.
fn record(edit state: State, edit tx: Tx, key: SignedIn<Text>, arrival: Arrival) -> UploadView {
  // A key that's in force is never refused, and touches no sender but its own.
  spec own = api_keys.team_of((old tx).members, key)
  claim if own is some(own_id) {
    succeeds and state.senders.differs_only_at((old state).senders, own_id)
  } else {
    fails and identical(state, old state)
  }

  // The upload joins that sender's history, on a day that's found by that sender's calendar. The
  // receipt has its verdict, and so depends on no other sender.
  claim if succeeds and own is some(own_id) {
    (old state).sender_at(own_id) is some(was) and {
      sent = Upload {
        id: result.id,
        received_at: (old tx).now,
        day: was.calendar.day_before(arrival.began_at),
        file: arrival.file,
        profile: arrival.profile,
        is_damaged: arrival.is_damaged,
      }

      state.sender_at(own_id) == after_receiving(was, sent)
        and identical(
          result,
          views.receipt(sent, judge(was.history.trusted, sent, was.ignored_warnings)),
        )
    }
  }

  var (id, sender) = access.sender_of_key(state, tx, key)
  Arrival { began_at, file, profile, is_damaged } = arrival
  day = sender.calendar.day_before(began_at)
  upload = Upload { id: tx.new_id(), received_at: tx.now, day, file, profile, is_damaged }
  verdict = sender.history.receive(upload, sender.ignored_warnings)
  state.replace_sender(id, sender)
  views.receipt(upload, verdict)
}

// `History.receive`, in a form that a claim can call.
fn after_receiving(sender: Sender, upload: Upload) -> Sender {
  var history = copy sender.history
  _ = history.receive(upload, sender.ignored_warnings)
  Sender { ..sender, history }
}

data UploadList is Json { uploads: List<UploadView> }

// privacy.stet proves that `views_for` and `find_for` give nothing away, so keep logic out of their
// handlers.
fn list(caller: SignedIn<Text>, request: Request, id: Str) -> UploadList {
  UploadList { uploads: database.read(request, state => views_for(state, caller, id)) }
}

pub fn views_for(state: State, caller: SignedIn<Text>, id: Str) -> List<UploadView> {
  views.upload_views(access.sender(state, caller, id).history)
}

fn download(
  caller: SignedIn<Text>,
  edit out: http.Stream,
  request: Request,
  id: Str,
  upload_id: Str,
) {
  upload = database.read(request, state => find_for(state, caller, id, upload_id))
  name = "backup-{upload.day.date}"
  attachments.send(
    request,
    database.upload_folder(),
    upload.file,
    "application/octet-stream",
    name,
    edit out,
  )
}

pub fn find_for(state: State, caller: SignedIn<Text>, id: Str, upload_id: Str) -> Upload {
  error.found(access.sender(state, caller, id).history.find(upload_id))
}

fn accept(technician: Staff<Text>, request: Request, id: Str, upload_id: Str) -> Response {
  database.write(request, technician, (state, tx) => {
    access.permit_technician(tx)
    var sender = access.sender_to_change(state, tx, id)
    _ = error.found(sender.history.find(upload_id))
    member = tx.members.get(tx.user_id) else panic("the caller was checked in this change")
    sender.history.accept(upload_id, member.name, tx.now) catch why { fail explain(why) }
    state.replace_sender(id, sender)
    http.json_of(200, views.sender_view(id, sender, tx.now))
  })
}

fn explain(refusal: Refusal) -> error.Error {
  match refusal {
    :not_suspicious => error.conflict("This upload isn't suspicious.", code: "not_suspicious")
    :empty => error.conflict("An empty file can't be a backup.", code: "empty")
    :superseded => error.conflict("A later backup is already trusted.", code: "superseded")
  }
}
