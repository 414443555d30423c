#!/bin/sh
# Sends the built server archives that hold the most, hold too much, are damaged, and are slow to unpack.
. "$(dirname "$0")/server.inc"

# A new sender's first upload is trusted, is measured at this size, and comes back as it was sent.
expect_measured() {
  new_sender
  [ "$(upload "$1" -o reply -w '%{http_code}')" = 201 ] || fail "$1 isn't stored: $(cat reply)"
  [ "$(field verdict <reply)" = trusted ] || fail "$1 isn't trusted"
  call "$ann" "/senders/$sender" | grep -q "\"min_size\":$((($2 * 70 + 99) / 100))," ||
    fail "$1 isn't measured as $2 bytes"
  call "$ann" "/senders/$sender/uploads/$(field id <reply)/file" | cmp - "$1"
}

head -c $largest /dev/zero | gzip -1 >full.gz
expect_measured full.gz $largest
head -c $((largest + 1)) /dev/zero | gzip -1 >overfull.gz
expect_measured overfull.gz "$(wc -c <overfull.gz)"

# With its header and its two closing blocks, this tar is the largest upload.
truncate -s $((largest - 1536)) database
tar --format=gnu -b 1 -cf full.tar database
expect_measured full.tar $((largest - 1536))
tar --format=pax --sparse -czf sparse.tgz database
expect_measured sparse.tgz $((largest - 1536))

truncate -s -1 full.tar
new_sender
[ "$(upload full.tar | field kind)" = damaged ] || fail "a tar without its last byte isn't damaged"
rm full.tar

# These five bytes are four empty blocks. 80 MB of them take seconds to unpack, and give nothing.
printf '\002\010\040\200\000' >blocks
for _ in $(seq 24); do cat blocks blocks >doubled; mv doubled blocks; done
seq 1000 | gzip >book.gz
{ head -c 10 book.gz; cat blocks; tail -c +11 book.gz; } >slow.gz
expect_measured slow.gz "$(seq 1000 | wc -c)"

kill $server
wait $server || fail "the server didn't stop cleanly"
