# The scripts begin with this. It starts the built server, and logs in a technician and an owner.
set -e
export TECHNICIAN_NAME=tess TECHNICIAN_PASSWORD='a long password'
largest=1073741824

fail() { echo "$1" >&2; exit 1; }
field() { grep -o "\"$1\":\"[^\"]*\"" | head -n 1 | cut -d '"' -f 4; }
call() { bearer=$1; path=$2; shift 2; curl -sS -H "Authorization: Bearer $bearer" "$URL$path" "$@"; }
post() { call "$1" "$2" -H 'Content-Type: application/json' -d "$3"; }
upload() { file=$1; shift; call "$key" /uploads -X POST -T "$file" "$@"; }

start() {
  "$PROGRAM" >>server.log 2>&1 &
  server=$!
  for _ in $(seq 300); do
    if curl -fs "$URL/healthz" >/dev/null; then return; fi
    sleep 0.1
  done
  fail "the server didn't start: $(cat server.log)"
}

new_sender() {
  sender=$(post "$tess" /senders '{"owner":"ann","name":"Salon","calendar":{"time_zone":"UTC"}}' | field id)
  key=$(post "$tess" "/senders/$sender/key" '{}' | field key)
}

trap 'kill -9 $server 2>/dev/null || true' EXIT
start
tess=$(curl -sS "$URL/login" -d name=tess --data-urlencode "password=$TECHNICIAN_PASSWORD" | field token)
ann=$(curl -sS "$URL/join" -d 'name=ann&password=another+long+password' | field token)
