#!/bin/sh
# Runs the built server on real sockets and files: the largest upload is measured, outlasts a kill
# and an empty upload, and comes back byte for byte.
set -e
export TECHNICIAN_NAME=tess TECHNICIAN_PASSWORD='a long password'
largest=1073741824

fail() { echo "$1" >&2; exit 1; }
field() { grep -o "\"$1\":\"[^\"]*\"" | head -n 1 | cut -d '"' -f 4; }
call() { bearer=$1; path=$2; shift 2; curl -sS -H "Authorization: Bearer $bearer" "$URL$path" "$@"; }
post() { call "$1" "$2" -H 'Content-Type: application/json' -d "$3"; }
upload() { file=$1; shift; call "$key" /uploads -X POST -T "$file" "$@"; }

start() {
  "$PROGRAM" >>server.log 2>&1 &
  server=$!
  for _ in $(seq 300); do
    if curl -fs "$URL/healthz" >/dev/null; then return; fi
    sleep 0.1
  done
  fail "the server didn't start: $(cat server.log)"
}

trap 'kill -9 $server 2>/dev/null || true' EXIT
start
tess=$(curl -sS "$URL/login" -d name=tess --data-urlencode "password=$TECHNICIAN_PASSWORD" | field token)
ann=$(curl -sS "$URL/join" -d 'name=ann&password=another+long+password' | field token)
sender=$(post "$tess" /senders '{"owner":"ann","name":"Salon","calendar":{"time_zone":"UTC"}}' | field id)
key=$(post "$tess" "/senders/$sender/key" '{}' | field key)

head -c $largest /dev/urandom >backup
: >empty
[ "$(upload backup | field verdict)" = trusted ] || fail "the largest upload isn't trusted"
[ "$(upload empty | field verdict)" = suspicious ] || fail "an empty upload isn't suspicious"

kill -9 $server
wait $server 2>/dev/null || true
start
shown=$(call "$ann" "/senders/$sender")
[ "$(echo "$shown" | field status)" = suspicious ] || fail "the warning is lost"
believed=$(echo "$shown" | sed 's/.*"last_believable"//' | field id)
call "$ann" "/senders/$sender/uploads/$believed/file" | cmp - backup

echo >>backup
[ "$(upload backup -o /dev/null -w '%{http_code}')" = 413 ] || fail "one byte too many isn't refused"

kill $server
wait $server || fail "the server didn't stop cleanly"
