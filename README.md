# Backups That Look Wrong

An HTTP drop box for nightly backups. It learns what each sender's uploads normally look like, and
stops suspicious ones from pushing good copies out. It notices a backup that doesn't come, and can
send an alert.

## Running it
    stet build
    TECHNICIAN_NAME=tess TECHNICIAN_PASSWORD='a long password' tmp/main

It listens on 127.0.0.1:8080 and keeps its data in data/, which `HOST`, `PORT` and `DATA` change.
Start it once with another technician's name and password to add them too. An upload needs twice
its size on the disk while it's being stored.

The owner joins, the technician sets up their sender, and the salon's computer uploads with its key:

    URL=http://127.0.0.1:8080
    field() { grep -o "\"$1\":\"[^\"]*\"" | head -n 1 | cut -d '"' -f 4; }

    ANN=$(curl -s $URL/join --json '{"name":"ann","password":"another long password"}' | field token)
    TESS=$(curl -s $URL/login --json '{"name":"tess","password":"a long password"}' | field token)
    SENDER=$(curl -s $URL/senders --oauth2-bearer $TESS --json '{"owner":"ann","name":"Appointments",
      "calendar":{"time_zone":"Europe/Paris","closed_weekdays":["sunday"],"closed_dates":["2027-12-25"]}}' | field id)
    KEY=$(curl -s $URL/senders/$SENDER/key --oauth2-bearer $TESS --json '{"password":"a long password"}' | field key)

    seq 10000 > backup; curl -s $URL/uploads --oauth2-bearer $KEY -X POST -T backup
    seq 1000 > backup; UPLOAD=$(curl -s $URL/uploads --oauth2-bearer $KEY -X POST -T backup | field id)
    curl -s $URL/senders/$SENDER --oauth2-bearer $ANN

The owner sees the first upload as `last_believable`, and warnings such as "Shrinkage:
measured 3893 bytes, below the limit of 34226." If the change was real, the technician accepts it:

    curl -s $URL/senders/$SENDER/uploads/$UPLOAD/accept --oauth2-bearer $TESS -X POST

| Route | Who | What it does |
|-|-|-|
| `POST /join`, `/login`, `/logout` | anyone | Accounts and sessions |
| `POST /senders` | technician | Adds a sender for an owner |
| `POST /senders/:id/key` | technician | Issues the sender's key, and ends the one before |
| `POST /uploads` | sender's key | Stores the body, of up to 1 GiB, and replies 201 with its verdict. The body is the bare file: a `multipart/form-data` one, as from `curl -F`, gets 415 with the code `form_upload` |
| `GET /senders?after=&limit=&needs_attention=` | owner, technician | Lists senders, a page at a time. With `needs_attention=true`, just those that are `suspicious` or `overdue` |
| `GET /senders/:id` | owner, technician | Status, warnings, missed nights, last believable backup, learned limits and ignored warnings |
| `PUT /senders/:id/calendar` | owner, technician | Replaces the time zone, the closed days and `max_missed_nights` |
| `PUT /senders/:id/ignored_warnings` | technician | Replaces the kinds of warning that the sender ignores |
| `GET /senders/:id/uploads` | owner, technician | Lists the uploads that are kept, newest first |
| `GET /senders/:id/uploads/:upload_id/file` | owner, technician | Downloads one |
| `POST /senders/:id/uploads/:upload_id/accept` | technician | Makes a suspicious upload the new normal |

## Missed nights
A night ends at noon on the next day, in the sender's time zone. A sender's `missed_nights` counts the
nights that have ended, follow an open day, and are later than its last believable backup's
`follows_day`. With no such backup, it counts those after the night in which the sender was added.
Suspicious and unchanged uploads don't lower it. It goes by the calendar as it is now, so a holiday can
be closed afterward.

A calendar's `max_missed_nights` is from 0 to 31, and is 0 if it's left out. While the count is above
that, the sender's warnings end with one of kind `missed`, such as "Missed nights: measured 2, above
the limit of 0." No upload has that warning. A sender's status is the first of these that fits:

| Status | When |
|-|-|
| `suspicious` | Its newest suspicious upload hasn't been accepted, or followed by a trusted one |
| `overdue` | It has missed more nights than its calendar allows |
| `no_backup_yet` | It has no believable backup |
| `ok` | Otherwise |

## Alerts
Set `ALERT_URL` to an http or https address, which may be on the same machine:

    ALERT_URL=https://hooks.example.com/backups tmp/main

The service won't start if it's malformed, or has a user name or a `#fragment`, so put any secret in
its path or query. It calls no other address and follows no redirect. If the setting is empty or
missing, it calls nothing. Every owner's alerts go to this one address.

Each change of a sender's status is posted within a minute, except from `no_backup_yet` to `ok`. The
cause may be an upload, an acceptance, a calendar or time alone. After a stop, or a time without the
setting, a sender gets one alert if its status isn't that of its last. One that has had none gets one
only if it's `suspicious` or `overdue`. A first backup that made no alert gets none after a stop either.

    {"id":"06691bb1…","owner":"ann","sender":{"name":"Appointments","status":"overdue",…},"text":"…"}

`sender` is what `GET /senders/:id` showed when the alert was made, and `text` is for a person:

    The status of ann's sender "Appointments" is overdue.
    Missed nights: measured 1, above the limit of 0.
    The last believable backup is from the night of 2027-03-05.

An alert is delivered when the address answers 2xx within 10 seconds. Until then it's tried again, even
after a crash, with pauses that double from 5 seconds to 10 minutes. So it may arrive twice, with the
same `id`. A sender's alerts go in order, only its newest 20 wait, and they hold up no other sender's.
Each failed try is logged. If the disk is so full that an alert can't be saved, it's made once there's
room.

## How an upload is judged
An upload is judged by its contents. A gzip file's contents are its unpacked bytes, from all of its
members. A zip's are its entries' unpacked bytes, stored or deflated, one after another in the order
of its directory. A tar's are its regular files' bytes, one after another in the archive's order,
whether it's plain or gzipped, and in the ustar, GNU or pax format. Names, dates, owners, folders,
links and padding don't count, and a sparse file's holes count as zeros. Any other file's contents are
its own bytes. Warnings, learned limits and an upload's `variety` speak of the contents. Its `size`,
`sha256` and download are those of the file as sent.

A tar that's all of a gzip's contents is unpacked. Any other archive inside an archive stays packed.

A file is an archive if it begins with a gzip's bytes `1F 8B 08` or a zip's `50 4B 03 04`, or has
`ustar` after its first 257 bytes. So is a tar that begins with a label, from GNU's `--label`. A
tar with no entries has no mark, so a file of exactly 1,024 or 10,240 zeros is taken for one, plain or
gzipped, and is empty. Those are the sizes that tar programs write by default.

**An archive is damaged if it can't be unpacked whole.** It's still stored, and is judged by its own
bytes for the other warnings. These are damaged:
- one that's cut short or fails a checksum, or has anything after its end but a padding of zeros (up to
  64 KB of them, for a zip)
- a zip whose directory can't be read, gives an entry the wrong size, or lists more packed bytes than
  the file has room for. Entries that overlap in other ways aren't noticed, and nor is a wrong name,
  size or checksum in an entry's own header
- a tar that has a wrong header checksum or ends before its two closing blocks of zeros, even inside a
  sound gzip

These aren't damaged, whatever else is wrong with them, unless they're zips whose directory can't be
read. They aren't unpacked either, so they're judged by their own bytes:
- a zip with a password, or an entry that's packed by another method
- an archive that really holds more than 1 GiB, which for a gzipped tar includes its headers
- a zip inside a self-extracting program, or any other format, such as bzip2, xz, zstd or 7z

"Usual" is the median of the last 14 trusted backups, and for blocks it counts only those that showed
a day's work. "Largest" is of all the trusted backups that are kept. Neither goes back further than the
last one that a technician accepted, even if that one is no longer kept.

| Warning | Measurement | Limit |
|-|-|-|
| `damaged` | 1 if the archive can't be opened | `max_damaged`, which is 0, or 1 while the last believable backup is itself damaged |
| `shrinkage` | Size of the contents | The greatest of these: 70% of the usual size; 70% of the latest; and half of the largest, rounded down, plus 1 byte. With no backup yet, it's 1 byte |
| `low_variety`, `high_variety` | Byte variety: entropy, from 0 to 100% | 12 points either side of the usual |
| `few_shared` | Blocks shared with the latest trusted backup, estimated | Half the usual share, if that share is 20% or more |
| `sameness` | How many of 512 groups of blocks differ from the closest trusted backup | A quarter of the usual number, but from 1 to 10 |
| `empty_files` | How many regular files of 0 bytes a zip, tar or gzipped tar holds | `max_empty_files`, which is the most in any trusted backup that's kept, from the last accepted one on. With none to go by, it's `null`, and there's no limit |

`damaged` comes first, and applies from a sender's first upload, and after a closed day too. If a
program always writes archives that can't be unpacked here, a technician can accept one. Damage then
draws no warning until a file that isn't damaged is trusted or accepted.

`empty_files` doesn't count folders or links, and is 0 for any other upload, or one that isn't unpacked.
**It doesn't notice a file that's missing from an archive, or only nearly empty,** such as one that has
just its heading. Nor does it notice one file emptying as another empty one fills or goes. Those are left
to the other limits, which may miss them if the rest of the archive is large.

**A new date at either end isn't a change.** Contents of the same length, 2,048 bytes or more, that
differ only within their first 256 and last 256 bytes are an exact repeat, with 0 changed groups.

**Nor is a new order of an archive's files.** Two archives that hold the same non-empty files, in any
order and under any names, are exact repeats too. A block ends where a file does, so the order changes
no other measurement. It only decides what the contents' ends are, and whether other files make up the
same contents.

**Contents that aren't an exact repeat have at least 1 changed group.** But the groups don't show where
a block is, so many appointments that only move may measure as 1 between them. That's judged like any
other small change. Below the `sameness` limit it draws that warning, or is `unchanged` if no work was
due, and the next `unchanged` upload then takes its place.

A date elsewhere, a date of another length or one in smaller contents is left to the `sameness` limit.
That's a quarter of the groups that a day's work usually changes, rounded down, but from 1 to 10. It's
1 until a sender has shown a day's work, at first or after an acceptance. One new time stamp mostly
changes 3 to 5 groups, so a frozen file with such a date is usually caught only if a day's work
changes 24 or more. One with several such dates may never be.

- **`trusted`**: it crossed no limit, or only ones that its sender ignores. A later section says which
  are kept.
- **`suspicious`**: it has a warning. The newest 14 are kept, apart from the trusted ones.
- **`unchanged`**: it has nothing new, but it follows a closed day, or the same day as the latest
  trusted backup. It has no warning and pushes out no trusted backup. The newest one is kept.

It doesn't know what the contents mean. So it trusts any first upload that isn't empty or damaged,
and misses very slow decay, a frozen file that's encrypted afresh each night, and ransomware in contents
that already look random. It may miss an archive that it doesn't unpack when that's cut short, or
frozen, since the dates inside then count. An archive whose mark is overwritten is just another file.
A plain tar has no checksum of its files' bytes, so damage to those isn't seen. It guards against a
program that goes wrong, and not against someone who has the key and shapes files to fit the limits.

## Ignoring a warning
A technician can switch off a warning that a sound sender keeps drawing:

    curl -s $URL/senders/$SENDER/ignored_warnings --oauth2-bearer $TESS -X PUT --json '{"kinds":["shrinkage"]}'

The kinds may be `shrinkage`, `low_variety`, `high_variety`, `few_shared`, `sameness` and `empty_files`.
The sender shows them as `ignored_warnings`, in that order. Uploads that are stored from then on get no
such warning, and one that has no other is trusted, kept and learned from. Earlier verdicts, the status
and the way that limits are learned stay as they were, and an upload that would have been `unchanged`
still is.

**No list gets an empty file, a halved one or an exact repeat trusted.** If it would otherwise have no
warning, it still draws the ignored one, with the learned limit:
- `shrinkage`, if its contents are empty, or half or less of the largest
- `sameness`, if it's an exact repeat of a trusted backup that's kept, and a day's work was due

When no work was due, an upload that's below the `sameness` limit and is left with no warning is
`unchanged`. It's trusted only if it also crossed an ignored limit, `sameness` is ignored too, and it
isn't an exact repeat.

**With `sameness` ignored, only exact repeats are caught.** A frozen file with a date elsewhere than at
its ends, a date of another length or one in contents under 2,048 bytes is trusted. But an upload that's
below the `sameness` limit never counts as a day's work, so it doesn't lower the limits on blocks.

**If `sameness` is ignored until no day's work is kept, its limit is lost.** The frozen files still take
up room, and 35 nights of them push out the last backup that showed work. The limit is then 1, so the
frozen file passes for a day's work, and goes on being trusted even with the list empty again.

## Which trusted backups are kept
A trusted backup is kept while either of these holds:
- It's among the newest 30.
- It's the first of its night, and that night is among the 35 latest, by date, that have a trusted
  backup. Its night is its `follows_day`, and the first is the oldest one that's kept.

So up to 65 are kept, and an accepted backup counts like any other. They leave only when a believable
upload is stored, never by time passing or by an acceptance.

**A repeat is noticed only of a trusted backup that's kept.** With one upload a night, a round of up to
35 stale files draws `sameness`, and a round of 36 or more can be trusted again and again. A file that
wasn't its night's first is forgotten once 30 later ones are trusted.

**A slow slide is noticed only if it halves the file while the larger copy is kept.** One that takes
more than 35 nights with a trusted backup to do that is missed. With a backup every night, a loss of 2%
a night is caught, and one of 1.9% isn't.

## Backups from an earlier release
They stay listed and downloadable, and come under the rules above. But they aren't measured again, and
those from before damage was looked for count as undamaged. The earlier release may not open the data
once this one has run on it.
- A sender ignores no warning.
- A sender's calendar allows 0 missed nights, so one that had stopped uploading is `overdue` at once. If
  it has no believable backup, its nights are counted from the upgrade.
- **A sender of archives that the earlier release didn't unpack, such as tars, may get warnings until a
  technician accepts one upload** that arrived after the upgrade, since its limits were learned from
  packed bytes. A sender whose archives are always damaged will.
- A file that had already wasted to half of a backup that's kept draws `shrinkage` from its next change
  on, until it's restored or a technician accepts it.
- The very same file is still an exact repeat of such a backup. One that's dated, shuffled or packed
  afresh may be left to the limits, so a program that's frozen during the upgrade may be trusted once more.
- Their empty files weren't counted, so they have no say in `max_empty_files`.
- **A sender whose archives are mostly files of under about 200 bytes may get `few_shared` until a
  technician accepts one upload** that arrived after the upgrade. The earlier release's blocks ran on from
  one file to the next, so few of them match.
- What the earlier release took for a day's work still counts while it's kept. So a `sameness` limit that
  frozen files had already brought down stays down, until the program is mended and shows real work.

## What's proved and what's tested
### Judging an upload
These rules are proved of a file's measurements, and of whether it was found to be damaged. Measuring
it and finding the damage are only tested.

**A "repeat" here is the very same file as a trusted one, or shares one of two 64-bit hashes with it.** One
is of the contents without their ends, and needs the same size too. The other is of the non-empty files,
in any order. Anything else has at least 1 changed group. What the hashes cover is only tested.

**Days and limits**
- An upload follows the day of the latest noon on the salon's clock. That day is closed just if the
  sender's calendar lists its date or its weekday. The time zone library is taken on trust.
- Each learned limit is exactly as "How an upload is judged" says. `max_damaged` is 1 just when the last
  believable backup is damaged.
- Work is due after an open day, unless the last believable backup is already from that night. A day's
  work is learned just from a backup that was trusted when work was due, and wasn't below the `sameness`
  limit, whatever is ignored.
- Backups from before the last acceptance have no say in the limits, or in how a day's work is
  measured, though an upload that's too like one isn't a day's work. That stays so once the accepted
  backup is removed.

**What's trusted without a technician's acceptance**
- With nothing ignored, an upload is trusted just if it's within every limit. Ignoring warnings lets in
  just the further uploads that "Ignoring a warning" describes.
- Whatever is ignored, an upload isn't trusted if it repeats a trusted backup that's kept. Nor is it if
  it's half the size, or less, of any such backup, from the last accepted one on.
- An upload with more empty files than `max_empty_files` isn't trusted, unless `empty_files` is ignored.
- An upload under 70% of the latest trusted backup's size isn't trusted, unless `shrinkage` is ignored.
- A damaged archive isn't trusted, unless the last believable backup is damaged too.
- An empty file is never trusted, and can't be accepted either.
- An upload that isn't empty or damaged is always trusted if it's like the trusted backups and has new
  work in it. That means that it shares half of its blocks with the latest. And against each of them, it
  has at least 70% of the size, a variety within 12 points, at least 10 changed groups and no more empty
  files.

**Warnings**
- A suspicious upload has a warning for each limit that it crossed, except for `sameness` when no work
  was due, and for the kinds that its sender ignores. It gets an ignored kind only if it's empty, halved
  or a repeat, and has no warning that isn't ignored.
- Each warning has the upload's measurement and the learned limit, and its message says which is which.
- After a closed day, a repeat of the last believable backup isn't suspicious, unless it's another
  file and has become damaged.
- When work is due, a repeat of any trusted backup that's kept is suspicious.
- A damaged archive's first warning is `damaged`, unless the last believable backup is damaged too, or
  is the very same file and the day was closed.
- Against the same trusted backups, ignoring one kind of warning changes no other kind, and no verdict
  that would have been `trusted` or `unchanged`. **But the uploads that it lets in are learned from.**
  So it can change any later limit, even after the list is emptied.

**What's kept**
- A suspicious or unchanged upload leaves the trusted backups and the learned limits exactly as they
  were.
- A believable upload removes just those trusted backups that are neither among the newest 30 nor the
  first of one of the 35 latest nights.
- However many uploads come in one night, each of the 34 latest other nights that had a trusted backup
  still has one.

### Unpacking
No number in a zip or a tar can make this program's own unpacking code overflow or read outside a list.
That leaves out the gzip library, and assumes that no file is over 2^56 bytes.

### What the owner is told
This is proved of the functions that find an upload, accept it or build a reply. That each route calls
them with the right sender, upload and time, and sends what they return, is only tested. So is that
later uploads get greater ids, which is what "newer" means here.
- A receipt has the verdict and the warnings that were recorded. The list has each upload that's kept,
  newest first, with its own verdict and warnings, and nothing else. A download looks up the upload with
  the id that was asked for, and finds it if it's kept.
- The last believable backup that's shown is the newest trusted one. The status is `suspicious`, with
  the newest suspicious upload's warnings, unless a newer upload is trusted. An `unchanged` upload
  clears none. It's `ok` just if there's a trusted backup, no such warnings and not too many missed nights.
- `missed_nights` is counted as "Missed nights" says. While it's above the calendar's limit, the last
  warning is `missed`, with both numbers, and the status is `overdue` unless it's `suspicious`. A sender
  is `overdue` at no other time.
- No upload is given the `missed` warning. A verdict depends only on the upload, the trusted backups and
  what the sender ignores.
- An owner's page has the next of their own senders, or of those that need attention, with none left
  out. It's full unless it's the last, and only the last has no `next`.
- A suspicious upload can be accepted unless it's empty or older than the last believable backup, and
  no other can be. Accepting removes no backup. Accepting the newest suspicious upload ends the
  `suspicious` status, and accepting an older one doesn't.

### Making and posting alerts
- Once a status has been reported, looking at the sender again makes no alert until the status differs.
- Adding an alert keeps it and the 19 before it, in order. Delivering one removes no other.
- A try counts as delivered only if the address answered 2xx, and it follows no redirect. Only the
  background job that posts alerts calls another server, so no upload waits for one.

### Every route
These are proved for every route, and are also checked at every change to the data. They take the
store's word for what it saves, and the sign-in library's for who is calling.
- A trusted backup leaves only to make room for a believable one. An upload becomes trusted only if it's
  believable or a technician accepts it.
- Only a technician adds a sender, which is never removed or given to another owner. Only its owner or
  a technician changes its name or its calendar. Only a technician changes what it ignores.

### Keys and customers
- `POST /uploads` is the only route that asks for a key, and every other needs a login, apart from
  joining, logging in and `/healthz`. That the library turns away the other callers is only tested.
- Recording an upload adds it to the key's own sender, and changes nothing else in any sender. Its
  verdict depends on no other sender. A receipt's warnings do tell the key its own sender's limits.
- A sender is opened for a logged-in person just if they're its owner or a technician. Either can
  replace its calendar, which changes nothing else in any sender.
- A technician can replace what any sender ignores. It then has just the kinds that were given, in order
  and once each, and nothing else changes in any sender.
- Adding or changing another customer's sender or backups makes no difference to an owner's list of
  senders, a sender's status, its list of uploads, which upload a download finds, or the reply to a
  change of calendar or of ignored warnings. That includes refusals, but not timing. As above, it's
  proved of the functions that build those replies, in src/privacy.stet. The other routes are only
  tested for such leaks.

### Only tested
- **Measuring:** unpacking archives and finding their damage, measuring their contents, counting their
  empty files, leaving out just the ends and the order of the files, and how well the groups of blocks
  estimate a change.
- **Slow faults:** how long a round of stale files, or how slow a slide, is caught.
- **Storing:** that any archive is stored, and that files come back byte for byte after races, crashes
  and a full disk.
- **Routes:** that they pass on the right upload, damage, time and kinds to ignore, that an acceptance is
  saved, a technician's list of senders, issuing and ending keys, the limits on a key's open uploads,
  and refusing a form.
- **Alerts:** that each change of status makes one, what it holds, that it's posted on time and in order,
  and that it's tried until it's delivered, through crashes, a full disk and a clock that's set back.
- **Upgrading:** the date from which an earlier release's senders have their missed nights counted.
