#!/bin/sh
# A malformed ALERT_URL stops the built server before it touches its data.
fail() { echo "$1" >&2; exit 1; }

for url in http://tess@127.0.0.1:9/a 'http://127.0.0.1:9/a#b'; do
  ALERT_URL=$url DATA=data timeout 30 "$PROGRAM" 2>errors
  code=$?
  [ $code = 2 ] || fail "$url gave exit code $code"
  grep -q ALERT_URL errors || fail "the setting isn't named: $(cat errors)"
  [ ! -e data ] || fail "$url made a data folder"
done
