#!/bin/sh
# One key sends many small archives at once, each of which takes over 30 MB to unpack. They're all
# stored, in far less memory than they'd need together, and so is another salon's backup.
export STET_MEMORY=256M
. "$(dirname "$0")/server.inc"

# A pax header that gives the next file the longest map of holes that's allowed.
{
  printf '28 GNU.sparse.size=20000000\n8388631 GNU.sparse.map='
  yes 0,0, | head -n 2097151 | tr -d '\n'
  echo 0,8
} >records
printf bookings >database
tar --format=ustar -cf sparse.tar records database

# tar wrote the header as a file, so change its kind from 0 to x, which adds 72 to its checksum.
checksum=$(dd if=sparse.tar bs=1 skip=148 count=6 status=none)
printf '%06o\000 x' $((0${checksum} + 72)) | dd of=sparse.tar bs=1 seek=148 conv=notrunc status=none
gzip sparse.tar

new_sender
flooding_key=$key
flooded=$sender
new_sender
seq 1000 >book

call "$flooding_key" '/uploads?[1-60]' -X POST --data-binary @sparse.tar.gz -o 'reply#1' \
  --parallel --parallel-immediate --parallel-max 60 --no-progress-meter -w '%{http_code}\n' >codes &
flood=$!
[ "$(upload book | field verdict)" = trusted ] || fail "the other salon's backup isn't stored"
wait $flood
[ "$(grep -c 201 codes)" = 60 ] || fail "not all are stored: $(sort codes | uniq -c)"
call "$ann" "/senders/$flooded" | grep -q '"min_size":14000000,' || fail "they weren't unpacked"

kill $server
wait $server || fail "the server didn't stop cleanly"
