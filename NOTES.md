# Notes

## Open questions about the spec
- **Is a frozen file believable on a closed day?** The spec says that an unchanged file after a
  closed day isn't suspicious. But a program that froze on Tuesday also sends an unchanged file on
  Sunday, and trusting that would push out one good copy a week and hide the warning. So such an
  upload gets a third verdict, `unchanged`: it has no warning, but it isn't trusted either.
- **Which day does a night's upload follow?** One that arrives from noon on, in the salon's time
  zone, follows that day. One that arrives before noon follows the day before.
- **Who is a technician?** The spec doesn't say. Here technicians run the service, and look after
  every sender on it.
- **What are the limits, and how many copies are kept?** The spec gives no numbers. Those in
  README.md are our own, and haven't been tuned on a real salon's files.

## Rules that must always hold
1. A suspicious upload never causes a trusted backup to be removed.
2. A suspicious upload never influences what counts as normal.
3. An unchanged file after a closed day isn't suspicious.
4. Every warning states the measurement and the limit that it crossed.
5. An empty, halved or frozen file never becomes my last believable backup by itself. Only a
   technician can accept a suspicious upload.
6. A backup that the service said it stored comes back byte for byte, for as long as it's listed.
7. Only I and the technicians can see my backups. The key on my computer can only upload.
