#!/bin/sh
# Sends the built server curl's own forms, up to the largest, and headers that a scene can't send.
. "$(dirname "$0")/server.inc"
new_sender

status() { call "$key" /uploads -o reply -w '%{http_code}' "$@"; }
expect_refused() {
  [ "$(status "$@")" = 415 ] && [ "$(field error <reply)" = form_upload ] || fail "$* isn't refused"
}

expect_stored() {
  [ "$(status --data-binary @backup "$@")" = 201 ] || fail "$* isn't stored: $(cat reply)"
  call "$ann" "/senders/$sender/uploads/$(field id <reply)/file" | cmp - backup
}

seq 1000 >backup
truncate -s $((largest - 1000)) database
latin_1=$(printf 'name="caf\351"')

expect_refused -F file=@backup
expect_refused -F file=@database
expect_refused -F file=@database -H 'Expect:'
expect_refused --data-binary @backup -H "Content-Type: multipart/form-data; $latin_1"
expect_refused --data-binary @backup -H 'Content-Type: text/csv' -H 'Content-Type: multipart/form-data'
[ "$(call "$ann" "/senders/$sender/uploads")" = '{"uploads":[]}' ] || fail "a form is listed"

expect_stored
[ "$(field verdict <reply)" = trusted ] || fail "the bare file isn't trusted"
expect_stored -H 'Content-Type:'
expect_stored -H "Content-Type: text/csv; $latin_1"
expect_stored -H 'Content-Type: text/csv' -H 'Content-Type: text/plain'

kill $server
wait $server || fail "the server didn't stop cleanly"
