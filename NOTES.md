# Notes

## Open questions about the spec
- **Should a closed day excuse a damaged archive that an earlier release trusted?** That backup counts
  as undamaged, so when the very same file comes again, rule 3 says it isn't suspicious, and the
  ticket says that damage is warned of after a closed day too. Rule 3 is kept: it's `unchanged`. On
  any other day it draws `damaged`.
- **Should one night's uploads be able to push out all 30 good copies?** They can, since copies are
  counted by upload. Whoever has the key can do it in seconds, with files shaped to fit the limits that
  its receipts state. Counting by night would make that take a month, but would drop a night's earlier
  backups.
- **Does rule 8 reach a backup that's no longer kept?** It doesn't now. So a program that goes round 31
  stale files, one for each day of the month, can be trusted night after night. Catching that means
  remembering the hashes of backups that have been removed.
- **Should xz, bzip2, zstd and 7z be unpacked?** They aren't, so a frozen or cut-short tar.xz or
  tar.bz2 can push out every good copy, despite rules 8 and 10. Nor is a zip damaged if its first bytes
  are overwritten. The alternative is to unpack more formats, or to warn that a file can't be checked.
- **Should a slow slide be warned of?** The spec names only sudden shrinkage, so a file that loses 4%
  a night stays trusted. It could also be compared with the oldest copy that's kept.
- **If two uploads overlap, which is the later?** Now it's the one that's stored last. So a stalled
  upload of older data can become the last believable backup, though the newer one is kept too. It could
  be the one that began last.

## Rules that must always hold
1. A suspicious upload never causes a trusted backup to be removed.
2. A suspicious upload never influences what counts as normal.
3. An unchanged file after a closed day isn't suspicious.
4. Every warning states the measurement and the limit that it crossed.
5. An empty, halved or frozen file never becomes my last believable backup by itself. Only a
   technician can accept a suspicious upload.
6. A backup that the service said it stored comes back byte for byte, for as long as it's listed.
7. Only I and the technicians can see my backups. The key on my computer can only upload.
8. A backup whose contents repeat a trusted one's never becomes my last believable backup by itself,
   however it's packed, in a tar as in any other packing, or dated at its ends. This reaches a backup
   that an earlier release stored only where the very same file comes again.
9. Whatever an archive holds or claims to hold, it's stored, gets a verdict, and comes back byte for
   byte.
10. A damaged archive never becomes my last believable backup by itself, unless the last believable
    one is already damaged.

## Other rules
- An unchanged file after a closed day gets the verdict `unchanged`. It has no warning, but it isn't
  trusted, since a frozen program would then push out one good copy a week and hide its warning.
- "Unchanged" means from the trusted backups. A repeat of a file that's still suspicious, such as an
  empty one, stays suspicious after a closed day.
- A file that has become damaged isn't unchanged, even if it differs only at its ends.
- An upload that arrives from noon on, in the salon's time zone, follows that day. One that arrives
  before noon follows the day before.
- Technicians run the service, and look after every sender on it.
- The limits, and how many copies are kept, are those in README.md.
- An upload's day is fixed by when it began and by the calendar at that time. Marking a day closed
  afterward doesn't lift a warning.
- A sender's status stays `suspicious` until a later upload is trusted, or the newest suspicious one
  is accepted. An `unchanged` upload doesn't clear it.
- A sender that stops uploading gets no warning. Its last believable backup just grows old.
- An empty file can't be accepted, and nor can an archive whose contents are empty, or an upload
  that's older than the last believable one.
- Accepting an upload doesn't judge the other suspicious ones again, and doesn't make an exact repeat
  normal. For days on which nothing changes, use the calendar.
- Accepting can leave more than 30 trusted backups, until the next believable upload.
- Until a sender has shown a day's work, at first or after an acceptance, its blocks are checked only
  for an exact repeat.
- Trusted backups are counted by upload and not by night, so a sender that uploads hourly has 30 hours.
- Uploads ignore `idempotency-key`. A retry of a trusted upload in the same night is `unchanged`.
- A key may have 64 uploads open at once, and a further one gets 429 and isn't stored. They're unpacked
  one at a time, so one may wait for the others.
- Anyone may join, but can store nothing until a technician gives them a sender.
- No route deletes a backup, a sender or an account, resets a password or removes a technician.
- A calendar has at most 2,000 closed dates, and a sender's name at most 200 characters.
