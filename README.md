# Backups That Look Wrong

A salon's appointment program uploads a backup every night, and nobody notices when it starts sending empty
or frozen files. By the time a backup is needed, the bad ones have pushed out all the good ones.

This HTTP service takes those uploads, and stops that from happening. It learns what each program's backups
normally look like. When one suddenly shrinks, changes wholesale or stops changing, the service stores it as
suspicious and keeps the good copies. It also notices a backup that doesn't come, and can send an alert.

Each program that uploads is called a **sender**. Its **owner** can see and download its backups, and says
when the salon is closed. **Technicians** run the service and look after every sender on it. Anyone may join,
but can store nothing until a technician gives them a sender.

## Trying it
You need Stet, and curl 7.82 or later. Run these in one shell, in the project's folder. First, build the
service and start it, with a technician named Tess:

    stet build
    TECHNICIAN_NAME=tess TECHNICIAN_PASSWORD='a long password' tmp/main 2>server.log &
    URL=http://127.0.0.1:8080
    curl -s --retry 10 --retry-connrefused -o /dev/null $URL/healthz

Ann joins. Tess adds a sender for her, and issues the key that the salon's computer will upload with:

    field() { grep -o "\"$1\":\"[^\"]*\"" | head -n 1 | cut -d '"' -f 4; }
    ANN=$(curl -s $URL/join --json '{"name":"ann","password":"another long password"}' | field token)
    TESS=$(curl -s $URL/login --json '{"name":"tess","password":"a long password"}' | field token)
    SENDER=$(curl -s $URL/senders --oauth2-bearer $TESS --json '{"owner":"ann","name":"Appointments",
      "calendar":{"time_zone":"Europe/Paris","closed_weekdays":["sunday"],"closed_dates":["2027-12-25"]}}' | field id)
    KEY=$(curl -s $URL/senders/$SENDER/key --oauth2-bearer $TESS --json '{"password":"a long password"}' | field key)

The salon uploads a good backup, and then one that has lost most of its lines. Ann looks at her sender:

    seq 10000 > tmp/backup
    curl -s $URL/uploads --oauth2-bearer $KEY -X POST -T tmp/backup | field verdict
    # trusted
    seq 1000 > tmp/backup
    UPLOAD=$(curl -s $URL/uploads --oauth2-bearer $KEY -X POST -T tmp/backup | field id)
    curl -s $URL/senders/$SENDER --oauth2-bearer $ANN | field message
    # Shrinkage: measured 3893 bytes, below the limit of 34226.

That reply still shows the first upload as `last_believable`. If the change was real, Tess accepts the second
as the new normal. The last line stops the service:

    curl -s $URL/senders/$SENDER/uploads/$UPLOAD/accept --oauth2-bearer $TESS -X POST | field status
    # ok
    kill $!

## What's proved and what's tested
A proof holds for every input, and a test only for those that it tries. `stet prove` checks the proofs, and
`stet test --thorough --scripts` runs the tests. The sections that are named here come further down.

**These are proved:**
- **Verdicts.** Given an upload's measurements, its verdict and warnings follow "The verdict" and "Ignoring a
  warning". So an empty, halved or repeated file is never trusted unless a technician accepts it, and a repeat
  of the last believable backup isn't suspicious after a closed day, unless it has become damaged. Every warning
  states its measurement and its limit.
- **Sound backups get in.** An upload that isn't empty or damaged is always trusted if it's like the trusted
  backups and has new work in it. That means that it shares half of its blocks with the latest, and that against
  each of them it has at least 70% of the size, a variety within 12 points, at least 10 changed groups and no
  more empty files.
- **Limits.** Each is learned as "The limits" says. A suspicious or unchanged upload leaves the limits and the
  trusted backups exactly as they were.
- **Good copies stay.** Trusted backups leave only as "Which backups are kept" says. However many uploads come
  in one night, each of the 34 latest other nights that had a trusted backup still has one.
- **What the owner is told.** Receipts, the list of uploads, the last believable backup, the status and the
  missed nights match what's stored. An owner's pages of senders leave none out. An acceptance is refused for
  just the reasons in "Accepting a change".
- **Who may change what.** On every route, an upload becomes trusted only if it's believable or a technician
  accepts it. Only a technician adds a sender or changes what it ignores, only they or its owner change its name
  or calendar, and it's never removed or given away. These are also checked at every change to the data.
- **Customers are kept apart.** Of those who log in, only its owner and the technicians can open a sender. Only
  `POST /uploads` asks for a key, and it changes only that key's sender, though its warnings do tell the key that
  sender's limits. Replacing a calendar or the ignored warnings changes nothing else in any sender.
  Another customer's data makes no difference to an owner's list of senders, a sender's status or uploads, what a
  download finds, or the reply to a change of calendar or ignored warnings. That covers refusals, but not timing.
- **Alerts.** A status that has been reported isn't reported again until it differs. A new alert keeps the 19
  before it, and delivering one removes no other. Only a 2xx counts as delivered, and no redirect is followed.
  Only a background job calls out, so no upload waits for it.
- **Unpacking.** No number in a zip or a tar can make this program's own unpacking code overflow or read outside
  a list. That leaves out the gzip library, and assumes that no file is over 2^56 bytes.

The proofs take the store, the sign-in library and the time zone library on trust. In them, a "repeat" is the very
same file, or one that shares either of two 64-bit hashes with it, and "newer" means a greater id. Apart from
who may change what, they're about the functions that judge an upload or build a reply, and not whole routes.

**These are only tested:**
- **Measuring:** unpacking archives, finding their damage, measuring their contents and counting their empty
  files, that the two hashes leave out just the ends and the order of the files, and how well the groups of
  blocks estimate a change.
- **Slow faults:** how long a round of stale files, or how slow a slide, is caught.
- **Storing:** that any archive is stored, that later uploads get greater ids, and that files come back byte for
  byte after races, crashes and a full disk.
- **Routes:** that each passes on the right sender, upload, damage, time and kinds to ignore, and sends what it
  gets back. So are saving an acceptance, a technician's list of senders, issuing and ending keys, turning away
  the wrong kind of caller, the limit on open uploads, refusing a form, and leaks through the other routes.
- **Alerts:** that each change of status makes one, what it holds, that it's posted on time and in order, and that
  it's tried until it's delivered, through crashes, a full disk and a clock that's set back.
- **Upgrading:** the date from which an earlier release's senders have their missed nights counted.

## Settings and routes
The service listens on 127.0.0.1:8080 and keeps its data in data/, which `HOST`, `PORT` and `DATA` change. Start
it once with another technician's name and password to add them too. An upload needs twice its size on the disk
while it's being stored.

| Route | Who | What it does |
|-|-|-|
| `POST /join`, `/login`, `/logout` | anyone | Accounts and sessions |
| `POST /senders` | technician | Adds a sender for an owner |
| `POST /senders/:id/key` | technician | Issues the sender's key, and ends the one before. Ten minutes after logging in, it needs the `password` too |
| `POST /uploads` | sender's key | Stores the body, of up to 1 GiB, and replies 201 with its verdict. The body is the bare file: a `multipart/form-data` one, as from `curl -F`, gets 415 with the code `form_upload` |
| `GET /senders?after=&limit=&needs_attention=` | owner, technician | Lists senders, 50 at a time or a `limit` of up to 200. With `needs_attention=true`, just those that are `suspicious` or `overdue` |
| `GET /senders/:id` | owner, technician | Shows the status, warnings, missed nights, last believable backup, learned limits and ignored warnings |
| `PUT /senders/:id/calendar` | owner, technician | Replaces the time zone, the closed days and `max_missed_nights` |
| `PUT /senders/:id/ignored_warnings` | technician | Replaces the kinds of warning that the sender ignores |
| `GET /senders/:id/uploads` | owner, technician | Lists the uploads that are kept, newest first |
| `GET /senders/:id/uploads/:upload_id/file` | owner, technician | Downloads one, named for the day that it follows |
| `POST /senders/:id/uploads/:upload_id/accept` | technician | Makes a suspicious upload the new normal |

## How an upload is judged
### Contents
An upload is judged by its contents, which its warnings, its `variety` and the learned limits speak of. Its `size`,
`sha256` and download are those of the file as sent.

| The file | It's known by | Its contents |
|-|-|-|
| A gzip | The bytes `1F 8B 08` at its start | The unpacked bytes of all its members. If those are a tar, that's unpacked too |
| A zip | The bytes `50 4B 03 04` at its start | Its stored or deflated entries' bytes, in the order of its directory |
| A tar, in the ustar, GNU or pax format | `ustar` after its first 257 bytes, or a label from GNU's `--label` | Its regular files' bytes, in order. A sparse file's holes count as zeros |
| Anything else | | Its own bytes |

Names, dates, owners, folders, links and padding don't count. A tar with no entries has no mark, so a file of
exactly 1,024 or 10,240 zeros is taken for one, plain or gzipped, and is empty.

**An archive is damaged if it can't be unpacked whole.** It's still stored, and is judged by its own bytes for the
other warnings. These are damaged:
- one that's cut short or fails a checksum, or has anything after its end but a padding of zeros (up to 64 KB of
  them, for a zip)
- a zip whose directory can't be read, gives an entry the wrong size, or lists more packed bytes than the file has
  room for
- a tar that has a wrong header checksum or ends before its two closing blocks of zeros, even inside a sound gzip

**These stay packed,** and are judged by their own bytes. They aren't damaged, whatever else is wrong with them,
unless they're zips whose directory can't be read:
- a zip with a password, or an entry that's packed by another method
- an archive that really holds more than 1 GiB, which for a gzipped tar includes its headers
- an archive inside another, apart from a gzip's tar
- a zip inside a self-extracting program, or any other format, such as bzip2, xz, zstd or 7z

### Repeats
Contents are cut into blocks of about 32 bytes, which are sorted into 512 groups. A change is measured by how many
groups differ. An **exact repeat** measures 0, and anything else at least 1. Besides the same contents, these are
exact repeats:
- Contents of the same length, 2,048 bytes or more, that differ only within their first 256 and last 256 bytes,
  which is where programs write the date.
- Archives that hold the same non-empty files, in any order and under any names.

### The limits
"Usual" is the median of the last 14 trusted backups, and for blocks it counts only those that showed a day's work.
"Largest" and "most" are of all the trusted backups that are kept. None of these goes back further than the last
backup that a technician accepted, even if that one is no longer kept.

| Warning | Measurement | Limit |
|-|-|-|
| `damaged`, which comes first | 1 if the archive is damaged | `max_damaged`, which is 0, or 1 while the last believable backup is itself damaged |
| `shrinkage` | Size of the contents | The greatest of these: 70% of the usual size; 70% of the latest; and half of the largest, rounded down, plus 1 byte. With no backup yet, it's 1 byte |
| `low_variety`, `high_variety` | Byte variety: entropy, from 0 to 100% | 12 points either side of the usual |
| `few_shared` | Blocks shared with the latest trusted backup, estimated | Half the usual share, if there's one of 20% or more |
| `sameness` | Groups that differ from the closest trusted backup that's kept | A quarter of the usual number, rounded down, but from 1 to 10. It's 1 until a day's work has been shown |
| `empty_files` | Regular files of 0 bytes in a zip or a tar that's unpacked. It's 0 for any other upload | `max_empty_files`, which is the most in any trusted backup. With none to go by, it's `null`, and there's no limit |

### The verdict
A night runs from noon to noon in the sender's time zone, and an upload follows the day on which its night began.
That's its `follows_day`. **Work is due** if the calendar has that day as open, unless the last believable backup is
already from that night. The first of these steps that fits gives the verdict:

1. If no work was due, an exact repeat of the last believable backup is **`unchanged`**, unless it has become damaged.
2. An upload is **`suspicious`** if it has a warning. It gets one for each limit that it crosses, except for
   `sameness` when no work was due, and for the kinds that its sender ignores.
3. If no work was due, an upload that's below the `sameness` limit is **`unchanged`**. It has no warning, but
   isn't trusted either, or a frozen program would push out one good copy a week.
4. Any other is **`trusted`**, and becomes the last believable backup. It shows a day's work if that was due, and it
   isn't below the `sameness` limit.

### Ignoring a warning
A technician can switch off a warning that a sound sender keeps drawing:

    curl -s $URL/senders/$SENDER/ignored_warnings --oauth2-bearer $TESS -X PUT --json '{"kinds":["shrinkage"]}'

The kinds may be `shrinkage`, `low_variety`, `high_variety`, `few_shared`, `sameness` and `empty_files`, and the
sender shows them in that order. The list applies to each upload that's stored from then on, even one that had
already begun. It changes no earlier verdict, and no verdict that would have been `trusted` or `unchanged`. But the
uploads that it lets in are learned from, so it can change any later limit, even after it's emptied.

- In step 2, an upload that would have no other warning still draws an ignored `shrinkage` if it's empty, or half or
  less of the largest. It still draws an ignored `sameness` if it's an exact repeat and work was due.
- Step 3 is skipped only if `sameness` is ignored, and the upload crossed another ignored limit and isn't an exact
  repeat.

### Accepting a change
A technician can accept a suspicious upload, unless it's empty or older than the last believable backup. It becomes
trusted, and the limits start afresh from it. That's also the answer to a program whose archives always count as
damaged.

## Which backups are kept
The newest 14 suspicious uploads are kept, and the newest unchanged one. A trusted backup, accepted or not, is kept
while either of these holds:
- It's among the newest 30.
- It's the oldest that's kept of its night, and that night is among the 35 latest, by date, that have a trusted backup.

That makes up to 65. They leave only when another upload is judged `trusted`, and never by time passing or by an
acceptance.

## Missed nights and the status
A sender's `missed_nights` counts the nights that have ended, follow an open day, and are later than its last
believable backup's. With no such backup, it counts those after the night in which the sender was added. It goes by
the calendar as it is now, so a holiday can be closed afterward.

A calendar's `max_missed_nights` is from 0 to 31, and is 0 if it's left out. While the count is above that, the
sender's warnings end with one of kind `missed`, such as "Missed nights: measured 2, above the limit of 0." No upload
has that warning. A sender's status is the first of these that fits:

| Status | When |
|-|-|
| `suspicious` | Its newest suspicious upload hasn't been accepted, or followed by a trusted one. It shows that upload's warnings |
| `overdue` | It has missed more nights than its calendar allows |
| `no_backup_yet` | It has no believable backup |
| `ok` | Otherwise |

## Alerts
Set `ALERT_URL` to an http or https address, which may be on the same machine. Every owner's alerts go there:

    ALERT_URL=https://hooks.example.com/backups tmp/main

The service won't start if it's malformed, or has a user name or a `#fragment`, so put any secret in its path or
query. If the setting is empty or missing, there are no alerts.

Each change of a sender's status is posted within a minute, except from `no_backup_yet` to `ok`. The cause may be an
upload, an acceptance, a calendar or time alone. After a stop, or a time without the setting, a sender gets one alert
if its status isn't that of its last. One that has had none gets one only if it's `suspicious` or `overdue`. A first
backup that made no alert gets none after a stop either.

    {"id":"06691bb1…","owner":"ann","sender":{"name":"Appointments","status":"overdue",…},"text":"…"}

`sender` is what `GET /senders/:id` showed when the alert was made, and `text` is for a person:

    The status of ann's sender "Appointments" is overdue.
    Missed nights: measured 1, above the limit of 0.
    The last believable backup is from the night of 2027-03-05.

An alert is delivered when the address answers 2xx within 10 seconds. Until then it's tried again, even after a crash,
with pauses that double from 5 seconds to 10 minutes. So it may arrive twice, with the same `id`. A sender's alerts go
in order, only its newest 20 wait, and they hold up no other sender's. Each failed try is logged. If the disk is so
full that an alert can't be saved, it's made once there's room.

## Backups from an earlier release
They stay listed and downloadable, and come under the rules above, but they aren't measured again. Those from before
damage was looked for count as undamaged, and those whose empty files weren't counted have no say in
`max_empty_files`. The earlier release may not open the data once this one has run on it.

A sender from before these settings ignores no warning and allows 0 missed nights, so one that had stopped uploading
is `overdue` at once. If it has no believable backup, its nights are counted from the upgrade.

## What it misses
The service doesn't know what the contents mean. It guards against a program that goes wrong, and not against someone
who has the key and shapes files to fit the limits.

### Bad backups that may be trusted
- **A first upload** that isn't empty or damaged, whatever it holds.
- **A slow slide** is noticed only if it halves the file while the larger copy is kept. With a backup every night, a
  loss of 2% a night is caught, and one of 1.9% isn't.
- **A round of stale files** is noticed only while they're kept. With one upload a night, a round of 35 is caught, and
  one of 36 can be trusted again and again. A file that wasn't its night's first is forgotten once 30 later ones are
  trusted.
- **A frozen file that isn't an exact repeat,** since its date is in the middle, changes its length, or is in contents
  under 2,048 bytes. One new time stamp mostly changes 3 to 5 groups, so it's usually caught only if a day's work
  changes 24 or more. One with several such dates may never be.
- **Contents that look random.** It misses a frozen file that's encrypted afresh each night, and ransomware in such
  contents. An archive that stays packed may be missed when it's cut short or frozen.
- **One file of an archive** that's missing or only nearly empty, or that empties as another empty one fills or goes.
  The other limits may miss that if the rest of the archive is large.
- **Some damage.** A wrong method in a zip's directory can hide damage, since the zip then stays packed. It doesn't
  notice every way that a zip's entries can overlap, or a wrong name, size or checksum in an entry's own header. A plain
  tar has no checksum of its files' bytes. An archive whose mark is overwritten is just another file.
- **With `low_variety` ignored,** a file of zeros may be trusted.
- **With `sameness` ignored,** only exact repeats are caught. And 35 nights of other frozen files push out the last
  backup that showed work. The limit is then 1, so they go on being trusted even with the list empty again.

A stored file that's harmed on the server's disk is noticed only at its download, which fails. Until then it may be
shown as the last believable backup.

### Sound backups that may not be trusted
- **One doubled file** is trusted, and makes the next sound ones draw `shrinkage`, until a technician accepts one.
- **A new salon's SQLite file** may draw `high_variety` as its empty pages fill, and need one acceptance.
- **Appointments that only move** may measure as 1 changed group between them, since the groups don't show where a
  block is. That can draw `sameness`, or be `unchanged` if no work was due, and then be replaced by the next such upload.

### After an upgrade
- A sender of archives that the earlier release didn't unpack, such as tars, may get warnings until a technician accepts
  an upload that arrived after the upgrade. One whose archives are always damaged will.
- A sender of archives with many small files may get `few_shared` until then too, since the earlier release's blocks ran
  on from one file to the next. That has been seen with files of under 200 bytes, and with 500 files of 1,000 bytes that
  were alike but for their ends.
- A file that had already wasted to half of a backup that's kept draws `shrinkage` from its next change on, until it's
  restored or accepted.
- Only the very same file is sure to be an exact repeat of an earlier release's backup. So a frozen program that dates,
  shuffles or repacks its file may be trusted once more.
- A `sameness` limit that frozen files had already brought down stays down, until the program shows real work again.
