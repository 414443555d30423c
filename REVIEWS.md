# Reviews

## 2027-01-09, of 59bb522
One bug was found. The program wasn't changed.

### Bug 1: a file in which appointments have moved is taken for an exact repeat
**Input.** An appointment book that's exported as indented JSON, with a record for each slot. Mrs Smith
moves from slot 300 to slot 700:

    book() { python3 -c 'import json, sys; print(json.dumps([dict(slot=i, minutes=60, notes="",
      client="Mrs Smith" if i == int(sys.argv[1]) else None, paid=False, reminder_sent=False)
      for i in range(1000)], indent=2))' $1; }
    book 300 > monday; book 700 > tuesday

Both files have 127,900 bytes, and they differ only between bytes 38,000 and 90,000. The sender ignores
`sameness`. Upload `monday`, and then `tuesday` after the next open day.

**Right answer.** `trusted`, with no warning. The ticket says that an upload gets no warning of a kind
that its sender ignores. README.md makes an exception only for an exact repeat, which is the same
contents but for their first and last 256 bytes. These files aren't that.

**What it did.** `suspicious`, with "Unexpected sameness: measured 0 changed block groups, below the
limit of 1." The sender became `suspicious`, and Monday's file stayed the last believable backup. A
further move on Wednesday drew the same. No list of ignored warnings helps.

It doesn't take an ignored warning, or a small change. With nothing ignored, put "Client 0" to
"Client 199" in slots 100 to 299, and then move them all to slots 600 to 799:
- After an open day, that's `suspicious`, with 0 changed groups. Changing one digit of one name instead
  is `trusted`.
- After a closed day, or later in the same night, it's `unchanged`, with no warning. The sender is `ok`,
  and its last believable backup has all 200 at the wrong times. The next `unchanged` upload deleted the
  file with the moves, and its download got 404.

A move went unseen in 20 of 20 tries in another JSON book, and in 10 of 10 in a book of padded columns.
It was seen in every try in four other layouts of plain rows.

### For the owner to decide
Each of these was seen, and follows from what README.md, NOTES.md or a ticket says. The worst are first.
1. **Ignoring `sameness` can cost every good copy, even after the list is emptied.** A sender with four
   good nights froze, with a date in the middle of its file. Three such uploads brought
   `min_changed_groups` from 10 down to 1, where it stayed once the list was `[]` again. With `sameness`
   ignored for just the first week, 49 of 50 frozen files were trusted. All four good copies were
   deleted, and the sender was `ok`. Without the list, 0 of 40 were trusted. NOTES.md asks about
   the frozen file, but doesn't say that the effect outlasts the list.
2. **Other frozen or broken files are trusted night after night.** Of 40 uploads each, these were:
   - 40 of a frozen file with a date in its middle, from a sender that had shown no day's work
   - 40 of a frozen tar.xz, and 40 of a tar.xz that was cut short
   - 39 of a frozen tar.gz inside a zip
   - 40 of random bytes, which is how a frozen file looks when it's encrypted afresh
3. **Some worthless files are trusted at once:**
   - a file of only zeros, from a sender of random-looking files that ignores just `low_variety`
   - a plain file that's cut to 50,001 of its 100,000 bytes, with `shrinkage` ignored
   - a plain tar in which 10,000 bytes of a file have become zeros
   - each later gzip that's cut short, once a technician has accepted one
   - as a first upload, an xz of nothing, or an empty tar from `tar -b 126`
4. **An ignored `shrinkage` is hidden from the technician who accepts.** 600 random bytes, after a backup
   of 100,000, drew only `high_variety`. Nothing in that warning says that 99% of the file is gone.
5. **An ignored warning is still given,** against the ticket's words, for a file of half the size or an
   exact repeat. That's the first open question in NOTES.md. It includes a real booking in the last 256
   bytes of a file whose length stays the same.
6. **An older upload that stalls and finishes last** becomes the last believable backup, over a newer one.
7. **A sound text file is `damaged`** if it has "mustard" after its first 256 bytes, since that's a tar's
   mark. So is a gzip of it.
8. **A stored file that's harmed on the server's disk is noticed only at its download.** That fails, so no
   wrong bytes come back. But the sender is still `ok`, with that file as its last believable backup.

### What else was tried, and was right
This was on the built program, with two time zones a day apart standing in for successive nights. Bug 1
and the first question were also run on real dates, in a simulation that isn't committed.
- The verdicts of the ticket's cases 3 to 6, the edge of half the size, and odd lists and calendars.
- The routes for a sender, as nobody, another owner, the key and the owner. A stranger who joins under
  a future technician's name gets no rights.
- Tars, gzips and zips from the real programs, with long names, links, pipes, zip64 and several members.
  A zip of 500,000 entries took 0.9 s.
- A 1 GiB upload, which took 4.5 s and came back whole, and one byte more, which got 413. An upload and a
  download that each took over 6 minutes. 600 acceptances in a row.
- Twelve callers that uploaded, accepted, downloaded and changed lists and calendars, through six kills.
  Every listed file came back whole, none was left over, and each sender's last alert had its status.
- Alerts against a redirect, a stall for 40 other senders, a kill, no address and then a new one.
  A second server on the same data refused to start.

A full disk and data from an earlier release weren't tried.
