#!/bin/sh
# The built server, as a file by itself, posts the largest alert to an address on this machine.
command -v python3 >/dev/null || { echo "it needs python3" >"$SKIP_FILE"; exit 0; }
cp "$PROGRAM" alone
PROGRAM=./alone
export ALERT_URL="http://127.0.0.1:$((PORT + 1))/alerts"
. "$(dirname "$0")/server.inc"

dates=$(yes '"2027-12-25"' | head -n 2000 | paste -sd , -)
calendar="{\"time_zone\":\"UTC\",\"closed_dates\":[$dates],\"max_missed_nights\":31}"
name=$(printf '%0200d' 0)
sender=$(post "$tess" /senders "{\"owner\":\"ann\",\"name\":\"$name\",\"calendar\":$calendar}" | field id)
key=$(post "$tess" "/senders/$sender/key" '{}' | field key)

# Nothing is listening yet, so the alert has to outlast a failed try and a kill.
: >empty
[ "$(upload empty | field verdict)" = suspicious ] || fail "an empty upload isn't suspicious"
kill -9 $server
wait $server 2>/dev/null || true
start

timeout 60 python3 -c '
import http.server, sys

class Receiver(http.server.BaseHTTPRequestHandler):
    def do_POST(self):
        sys.stdout.buffer.write(self.rfile.read(int(self.headers["content-length"])))
        self.send_response(200)
        self.end_headers()

http.server.HTTPServer(("127.0.0.1", int(sys.argv[1])), Receiver).handle_request()
' $((PORT + 1)) >alert || fail "no alert came: $(cat server.log)"

call "$ann" "/senders/$sender" >shown
grep -qFf shown alert || fail "the alert doesn't show the sender: $(head -c 500 alert)"

kill $server
wait $server || fail "the server didn't stop cleanly"
