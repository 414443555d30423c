# Notes

## Open questions about the spec
- Should ignoring `shrinkage` or `sameness` also let in an empty file, a halved one or an exact repeat?
  The ticket on ignored warnings would trust them, but rules 5, 8 and 12 forbid it, so they're kept.
  Such an upload still draws the ignored warning, with the learned limit, if it would otherwise have
  none. So a program that clears out half of its file still waits for a technician.
- An upload has nothing new when no work was due, and also crosses a limit that its sender ignores.
  Should it be `trusted`, since it has no warning? It's `unchanged`, or a frozen file would be believed
  each Sunday, against rule 5. It's `trusted` only if `sameness` is ignored too, and it's no exact
  repeat.
- Is it all right that ignoring `sameness` leaves only exact repeats to count as frozen under rules 5
  and 8? A date in the middle of a file, a date of another length or one in contents under 2,048 bytes
  looks like a day with one booking, which the ticket wants trusted. So such a file is trusted too.

## Rules that must always hold
1. A suspicious upload never causes a trusted backup to be removed.
2. A suspicious upload never influences what counts as normal.
3. An unchanged file after a closed day isn't suspicious.
4. Every warning states the measurement and the limit that it crossed.
5. An empty, halved or frozen file never becomes my last believable backup by itself. Only a
   technician can accept a suspicious upload.
6. A backup that the service said it stored comes back byte for byte, for as long as it's listed.
7. Only I and the technicians can see my backups. The key on my computer can only upload.
8. A backup whose contents repeat those of a trusted one that's kept never becomes my last believable
   backup by itself, whether it's plain, in a gzip, a zip, a tar or a gzipped tar, or dated at its
   ends. This doesn't reach inside xz, bzip2, zstd, 7z or the other files that README.md says stay
   packed. It reaches a backup that an earlier release stored only where the very same file comes
   again.
9. Whatever an archive holds or claims to hold, it's stored, gets a verdict, and comes back byte for
   byte.
10. A damaged gzip, zip, tar or gzipped tar never becomes my last believable backup by itself, unless
    the last believable one is already damaged. This doesn't reach xz, bzip2, zstd, 7z or the other
    files that README.md says stay packed. A file whose mark is overwritten is just another file.
11. However many uploads come in one night, each of the 34 latest earlier nights that had a trusted
    backup still has one.
12. A file with half the contents, or less, of a trusted backup that's kept never becomes my last
    believable backup by itself, unless a technician has accepted an upload later than that backup.
13. A sender is never `ok` or `no_backup_yet` while it has missed more nights than its calendar allows.
    Missed nights remove no backup and change no learned limit or verdict.
14. With `ALERT_URL` set, a sender's newest alert is never dropped undelivered, and an address that's
    down or slow never delays or fails an upload.
15. An alert holds no key, token or bytes of a backup. The service calls no address but `ALERT_URL`,
    follows no redirect, and calls nothing without that setting.
16. Only a technician changes what a sender ignores.
17. A kind of warning that a sender doesn't ignore is given exactly as if it ignored none.
18. Contents that aren't an exact repeat have at least 1 changed group, whatever their size.
19. An archive that holds the same non-empty files as a trusted one that's kept, in any order and under
    any names, never becomes my last believable backup by itself. This reaches as far as rule 8 does.
    Apart from the rules on the same contents and a date at either end, the order of an archive's files
    changes no measurement.
20. An archive with more empty files than `max_empty_files` never becomes my last believable backup by
    itself, unless that warning is ignored.
21. An upload that's below the `sameness` limit never counts as a day's work, even if it's trusted.

## Other rules
- An unchanged file after a closed day gets the verdict `unchanged`. It has no warning, but it isn't
  trusted, since a frozen program would then push out one good copy a week and hide its warning.
- "Unchanged" means from the trusted backups. A repeat of a file that's still suspicious, such as an
  empty one, stays suspicious after a closed day.
- "The same files" means as many copies of each, too. An archive that gains a second copy has changed.
- A zip's link isn't one of its files, though the name that it points to is among the zip's contents.
  An empty entry is a folder if its attributes say so, or its name ends with a slash or a backslash.
- A file that has become damaged isn't unchanged, even if it differs only at its ends.
- A damaged archive that an earlier release trusted counts as undamaged. While it's the last believable
  backup, the very same file is `unchanged` after a closed day, and draws `damaged` on any other.
- Of two uploads that overlap, the later is the one that's stored last, even if it began first.
- A file of exactly 1,024 or 10,240 zeros is empty.
- An upload that arrives from noon on, in the salon's time zone, follows that day. One that arrives
  before noon follows the day before.
- Technicians run the service, and look after every sender on it.
- The limits, and how many copies are kept, are those in README.md.
- An upload's day is fixed by when it began and by the calendar at that time. Marking a day closed
  afterward doesn't lift that upload's warning, though it can lower `missed_nights`.
- An upload is judged by the warnings that its sender ignores when it's stored, even if it began before
  they were set.
- A sender's status stays `suspicious` until a later upload is trusted, or the newest suspicious one
  is accepted. An `unchanged` upload doesn't clear it.
- A sender that has missed more nights than its calendar allows is `overdue`, unless it's `suspicious`.
  README.md says how they're counted, and when a change of status makes an alert.
- The night in which a sender was added is found by its time zone as it is now.
- A last believable backup that's dated in the future, because the clock was wrong, leaves
  `missed_nights` at 0 until that night has passed or another upload is trusted.
- A sender's first backup makes no alert, and nor does the next restart, even if its last alert said
  `no_backup_yet`. If that backup came while `ALERT_URL` wasn't set, it does then get one.
- Setting the clock back can end `overdue`, which makes an alert like any other change.
- Alerts that are waiting when `ALERT_URL` is unset or changed are kept, and go to the next address.
- An empty file can't be accepted, and nor can an archive whose contents are empty, or an upload
  that's older than the last believable one.
- Accepting an upload doesn't judge the other suspicious ones again, and doesn't make an exact repeat
  normal. For days on which nothing changes, use the calendar.
- Accepting can leave more trusted backups than README.md says are kept, until the next believable
  upload.
- A backup from before the last accepted one has no say in any limit, but while it's kept, an upload
  that's too like it is still below the `sameness` limit.
- Until a sender has shown a day's work, at first or after an acceptance, its blocks are checked only
  for an exact repeat.
- A night whose date is in the future, because the clock was wrong, counts among the 35 latest.
- An upload that states several content types is refused as a form if any of them is one.
- Uploads ignore `idempotency-key`. A retry of a trusted upload in the same night is `unchanged`.
- A key may have 64 uploads open at once, and a further one gets 429 and isn't stored. They're unpacked
  one at a time, so one may wait for the others.
- Anyone may join, but can store nothing until a technician gives them a sender.
- No route deletes a backup, a sender or an account, resets a password or removes a technician.
- A calendar has at most 2,000 closed dates, and a sender's name at most 200 characters.
