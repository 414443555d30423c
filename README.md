# Backups That Look Wrong

An HTTP drop box for nightly backups. It learns what each sender's uploads normally look like, and
stops suspicious ones from pushing good copies out.
