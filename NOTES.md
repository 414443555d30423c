# Notes

## Rules that must always hold
1. A suspicious upload never causes a trusted backup to be removed, and never influences what counts as
   normal. Only a technician can accept one.
2. An unchanged file after a closed day isn't suspicious.
3. Every warning states the measurement and the limit that it crossed.
4. None of these becomes the last believable backup unless a technician accepts it:
   - An empty file, whatever is ignored. It can't be accepted either.
   - A file with half the contents, or less, of a trusted backup that's kept, whatever is ignored. A backup
     from before the last accepted one doesn't count.
   - An exact repeat of a trusted backup that's kept, whatever is ignored. It may be plain, a gzip, a zip, a
     tar or a gzipped tar, have a new date at its ends, or have its non-empty files in a new order and under
     new names. If an earlier release stored that backup, only the very same file is sure to be known.
   - Any other frozen file, which is one below the `sameness` limit, unless that warning is ignored.
     Ignoring another kind doesn't let it in, even when no work was due. It's then `unchanged`.
   - A damaged gzip, zip, tar or gzipped tar, unless the last believable backup is damaged too.
   - An archive with more empty files than `max_empty_files`, unless that warning is ignored.

   Where nothing else would keep one of the first three out, it draws the warning that's ignored. The rules
   on contents don't reach inside the files that README.md says stay packed, such as xz, bzip2, zstd and 7z,
   or an archive whose mark is overwritten.
5. Contents that aren't an exact repeat have at least 1 changed group, whatever their size. The order of an
   archive's files changes no measurement, except by deciding what the joined contents and their ends are.
6. An upload that's below the `sameness` limit never counts as a day's work, even if it's trusted.
7. Whatever an archive holds or claims to hold, it's stored and gets a verdict. A backup that the service
   said it stored comes back byte for byte, for as long as it's listed.
8. However many uploads come in one night, each of the 34 latest earlier nights that had a trusted backup
   still has one.
9. A sender is never `ok` or `no_backup_yet` while it has missed more nights than its calendar allows.
   Missed nights remove no backup, and change no learned limit or verdict.
10. Only their owner and the technicians can see a sender's backups. A sender's key can only upload.
11. Only a technician changes what a sender ignores. A kind of warning that it doesn't ignore is given
    exactly as if it ignored none.
12. With `ALERT_URL` set, a sender's newest alert is never dropped undelivered, and an address that's down
    or slow never delays or fails an upload.
13. An alert holds no key, token or bytes of a backup. The service calls no address but `ALERT_URL`, follows
    no redirect, and calls nothing without that setting.

## Other rules
These are the ones that neither SPEC.md nor README.md gives.

**Judging**
- "Unchanged" means from the trusted backups. A repeat of a file that's still suspicious, such as an empty
  one, stays suspicious after a closed day.
- A file that has become damaged isn't unchanged, even if it differs only at its ends.
- While the last believable backup is a damaged archive that an earlier release trusted, the very same file
  is `unchanged` after a closed day, and draws `damaged` on any other.
- "The same files" means as many copies of each, too. An archive that gains a second copy has changed.
- A zip's link isn't one of its files, though the name that it points to is among the zip's contents. An
  empty entry is a folder if its attributes say so, or its name ends with a slash or a backslash.

**Accepting**
- Accepting an upload doesn't judge the other suspicious ones again, and doesn't make an exact repeat
  normal. For days on which nothing changes, use the calendar.
- Accepting can leave more than 65 trusted backups, until the next believable upload.
- A backup from before the last accepted one has no say in any limit, but while it's kept, an upload that's
  too like it is still below the `sameness` limit.

**Uploads**
- Of two uploads that overlap, the later is the one that's stored last, even if it began first.
- An upload's day is fixed by when it began, and by the calendar when it's stored. Marking a day closed
  afterward doesn't lift that upload's warning.
- Uploads ignore `idempotency-key`.
- An upload that states several content types is refused as a form if any of them is one.
- A key may have 64 uploads open at once, and a further one gets 429 and isn't stored. They're unpacked one
  at a time, so one may wait for the others.

**Clocks and time zones**
- The night in which a sender was added is found by its time zone as it is now.
- A last believable backup that's dated in the future, because the clock was wrong, leaves `missed_nights`
  at 0 until that night has passed or another upload is trusted. Such a night counts among the 35 latest.
- Setting the clock back can end `overdue`, which makes an alert like any other change.

**Alerts**
- A first backup that came while `ALERT_URL` wasn't set does get an alert once it is, if the sender has had
  an alert before.
- Alerts that are waiting when `ALERT_URL` is unset or changed are kept, and go to the next address.

**Accounts and senders**
- No route deletes a backup, a sender or an account, resets a password or removes a technician.
- A calendar has at most 2,000 closed dates, and a sender's name at most 200 characters.
