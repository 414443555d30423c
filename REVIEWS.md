# Reviews

## 2027-01-09, of 59bb522
One bug was found. The program wasn't changed.

### Bug 1: a file in which appointments have moved is taken for an exact repeat
**Input.** An appointment book that's exported as indented JSON, with a record for each slot. Mrs Smith
moves from slot 300 to slot 700:

    book() { python3 -c 'import json, sys; print(json.dumps([dict(slot=i, minutes=60, notes="",
      client="Mrs Smith" if i == int(sys.argv[1]) else None, paid=False, reminder_sent=False)
      for i in range(1000)], indent=2))' $1; }
    book 300 > monday; book 700 > tuesday

Both files have 127,900 bytes, and they differ only between bytes 38,000 and 90,000. The sender ignores
`sameness`. Upload `monday`, and then `tuesday` after the next open day.

**Right answer.** `trusted`, with no warning. The ticket says that an upload gets no warning of a kind
that its sender ignores. README.md makes an exception only for an exact repeat, which is the same
contents but for their first and last 256 bytes. These files aren't that.

**What it did.** `suspicious`, with "Unexpected sameness: measured 0 changed block groups, below the
limit of 1." The sender became `suspicious`, and Monday's file stayed the last believable backup. A
further move on Wednesday drew the same. No list of ignored warnings helps.

It doesn't take an ignored warning, or a small change. With nothing ignored, put "Client 0" to
"Client 199" in slots 100 to 299, and then move them all to slots 600 to 799:
- After an open day, that's `suspicious`, with 0 changed groups. Changing one digit of one name instead
  is `trusted`.
- After a closed day, or later in the same night, it's `unchanged`, with no warning. The sender is `ok`,
  and its last believable backup has all 200 at the wrong times. The next `unchanged` upload deleted the
  file with the moves, and its download got 404.

A move went unseen in 20 of 20 tries in another JSON book, and in 10 of 10 in a book of padded columns.
It was seen in every try in four other layouts of plain rows.

### For the owner to decide
Each of these was seen, and follows from what README.md, NOTES.md or a ticket says. The worst are first.
1. **Ignoring `sameness` can cost every good copy, even after the list is emptied.** A sender with four
   good nights froze, with a date in the middle of its file. Three such uploads brought
   `min_changed_groups` from 10 down to 1, where it stayed once the list was `[]` again. With `sameness`
   ignored for just the first week, 49 of 50 frozen files were trusted. All four good copies were
   deleted, and the sender was `ok`. Without the list, 0 of 40 were trusted. NOTES.md asks about
   the frozen file, but doesn't say that the effect outlasts the list.
2. **Other frozen or broken files are trusted night after night.** Of 40 uploads each, these were:
   - 40 of a frozen file with a date in its middle, from a sender that had shown no day's work
   - 40 of a frozen tar.xz, and 40 of a tar.xz that was cut short
   - 39 of a frozen tar.gz inside a zip
   - 40 of random bytes, which is how a frozen file looks when it's encrypted afresh
3. **Some worthless files are trusted at once:**
   - a file of only zeros, from a sender of random-looking files that ignores just `low_variety`
   - a plain file that's cut to 50,001 of its 100,000 bytes, with `shrinkage` ignored
   - a plain tar in which 10,000 bytes of a file have become zeros
   - each later gzip that's cut short, once a technician has accepted one
   - as a first upload, an xz of nothing, or an empty tar from `tar -b 126`
4. **An ignored `shrinkage` is hidden from the technician who accepts.** 600 random bytes, after a backup
   of 100,000, drew only `high_variety`. Nothing in that warning says that 99% of the file is gone.
5. **An ignored warning is still given,** against the ticket's words, for a file of half the size or an
   exact repeat. That's the first open question in NOTES.md. It includes a real booking in the last 256
   bytes of a file whose length stays the same.
6. **An older upload that stalls and finishes last** becomes the last believable backup, over a newer one.
7. **A sound text file is `damaged`** if it has "mustard" after its first 256 bytes, since that's a tar's
   mark. So is a gzip of it.
8. **A stored file that's harmed on the server's disk is noticed only at its download.** That fails, so no
   wrong bytes come back. But the sender is still `ok`, with that file as its last believable backup.

### What else was tried, and was right
This was on the built program, with two time zones a day apart standing in for successive nights. Bug 1
and the first question were also run on real dates, in a simulation that isn't committed.
- The verdicts of the ticket's cases 3 to 6, the edge of half the size, and odd lists and calendars.
- The routes for a sender, as nobody, another owner, the key and the owner. A stranger who joins under
  a future technician's name gets no rights.
- Tars, gzips and zips from the real programs, with long names, links, pipes, zip64 and several members.
  A zip of 500,000 entries took 0.9 s.
- A 1 GiB upload, which took 4.5 s and came back whole, and one byte more, which got 413. An upload and a
  download that each took over 6 minutes. 600 acceptances in a row.
- Twelve callers that uploaded, accepted, downloaded and changed lists and calendars, through six kills.
  Every listed file came back whole, none was left over, and each sender's last alert had its status.
- Alerts against a redirect, a stall for 40 other senders, a kill, no address and then a new one.
  A second server on the same data refused to start.

A full disk and data from an earlier release weren't tried.

## 2027-01-09, a second review, of 6dc5b78
One more bug was found. The program wasn't changed, so the bug above is still there too.

### Bug 2: a frozen archive is trusted every night if its files come in another order
**Input.** A program exports eight tables, with the night in their names, and the folder is packed:

    night() {  # night N BOOK
      rm -rf x; mkdir x
      for t in 1 2 3 4 5 6 7 8; do seq ${t}00000 $((${t}01000 + 20 * $2)) > x/table$t-night$1.csv; done
      tar czf backup x
    }

Upload `night 1 1` to `night 5 5` on five open nights, with nothing ignored. Then the program freezes, so
upload `night 6 5` to `night 45 5`. Each of those has the same eight files as night 5, byte for byte, under
new names. Nobody asked for another order: tar and zip take the files as the disk lists them, which here
goes by a hash of their names. On a disk that lists them in one order, shuffle the names that tar is given.

**Right answer.** Those 40 are `suspicious`, with `sameness`, and the five good copies stay. Rule 5 of
NOTES.md says that a frozen file never becomes the last believable backup by itself, and README.md says
that names and dates don't count. With `tar --sort=name`, that's just what happens.

**What it did.** All 40 were `trusted`, the sender stayed `ok`, and no alert was made. All five good
copies were deleted, and their downloads got 404. `min_changed_groups` fell from 10 to 2. `zip -r` did the
same, and so did shuffled names. To see it in one night, upload `night 5 5` and then `night 6 5`: the
second is `trusted`, and not `unchanged`. With other tables, 1 of 50 frozen uploads was trusted when there
were three files, 35 when there were five, and all 50 when there were eight or twelve.

The tickets and README.md do define the contents as the files' bytes "in the archive's order", so these
aren't exact repeats. It's listed as a bug because it's the harm that those tickets were filed to stop, and
neither README.md nor NOTES.md names it among the frozen files that are missed.

### For the owner to decide
Each of these was seen, and follows from what README.md says. The worst are first.
1. **An archive whose main file is empty can be trusted night after night.** A zip held 230 KB of
   appointments, 2 MB of photos and a growing log. With the appointments at 0 bytes, 40 of 40 uploads were
   trusted. Every copy that had appointments was deleted, and the sender was `ok`.
2. **A backup that's sent as a form, as by `curl -F`, is stored with the form around it.** It gets 201,
   isn't unpacked, and doesn't download as the file that was meant. Five zips of photos that were cut short
   were all trusted that way.
3. **One wrong bit in a zip's directory can make damage pass for another method.** A zip of photos whose
   last entry's method had gone from 8 to 12 was trusted.
4. **A new salon's sound SQLite file was `suspicious` from its third night on,** with `high_variety`, as its
   empty pages filled. It needs a technician. Its SQL dump drew no false warning.

### What else was tried, and was right
This was all on built programs. A wrapper that isn't committed moved the server's clock, and made its
disk seem full.
- **Data from six earlier releases,** back to the first, each built and run for six nights. Every upload
  was still listed and came back whole. The only wrong verdicts afterward were those that README.md warns of.
- **A full disk,** at each write of an upload and across a restart. The upload got 507 and left no file,
  and downloads still worked. An alert that fell due came within a minute of there being room. While no
  write at all succeeds, logging in gets 507 too, so only someone who's logged in can download.
- **The clock:** missed nights on either side of noon, and a clock that's ten years ahead and then put
  right, with a restart. Later uploads still counted as newer, and waiting alerts arrived in order.
- **70 nights of a SQLite appointment book** that froze after 45, for a new, a quiet and a long-running
  salon, each in seven forms. No frozen upload was trusted, and the only false warnings were those above.
- **19,000 tars, gzips and zips with ruined fields.** Each was stored and got a verdict. A small zip, gzip
  and gzipped tar were `damaged` wherever they were cut after their marks.
- **Many at once:** 400 senders uploading, 64 uploads on one key, and a page of 200 senders with 2,000
  closed dates each. 3,000 senders that fell overdue together were all posted within 19 s, and 300 within
  24 s to an address that takes 5 s to answer.
- Bodies that are cut off, resumed downloads, odd time zones and names, 130 keys in a row, and a data
  folder that's a link. A proxy in the environment wasn't called, and `ALERT_URL`'s secret wasn't logged.

An https `ALERT_URL` and `MORE_DATA` weren't tried.
