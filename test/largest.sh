#!/bin/sh
# Runs the built server on real sockets and files: the largest upload is measured, outlasts a kill
# and an empty upload, and comes back byte for byte.
. "$(dirname "$0")/server.inc"
new_sender

head -c $largest /dev/urandom >backup
: >empty
[ "$(upload backup | field verdict)" = trusted ] || fail "the largest upload isn't trusted"
[ "$(upload empty | field verdict)" = suspicious ] || fail "an empty upload isn't suspicious"

kill -9 $server
wait $server 2>/dev/null || true
start
shown=$(call "$ann" "/senders/$sender")
[ "$(echo "$shown" | field status)" = suspicious ] || fail "the warning is lost"
believed=$(echo "$shown" | sed 's/.*"last_believable"//' | field id)
call "$ann" "/senders/$sender/uploads/$believed/file" | cmp - backup

echo >>backup
[ "$(upload backup -o /dev/null -w '%{http_code}')" = 413 ] || fail "one byte too many isn't refused"

kill $server
wait $server || fail "the server didn't stop cleanly"
