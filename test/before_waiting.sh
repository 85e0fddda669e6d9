#!/bin/sh
# Starts the built server on before_waiting/data.tar.gz, from a version that took empty traces and
# had no `waiting` or `highest_bit`. Ann had uploaded three pairs when that server was killed:
# - two empty traces, which were done
# - a sender that changed bit 200 in a stall, and then hung, which was done
# - a sender that hung, beside an empty receiver, which was queued
# finished.json is what that server sent for the two that were done.
set -e
old=$(dirname "$0")/before_waiting
empty=06647fd4661139dbd38902b874ad09cd
wide=06647fd4661cf0f37fbcaeb668f42283
queued=06647fd47576a03d42d99250073a3bba

as_ann() { curl -sS -b cookies -c cookies "$@"; }

# Fails unless the text in $1 contains $2.
expect() {
  case "$1" in *"$2"*) ;; *) echo "expected $2 in $1" >&2; exit 1 ;; esac
}

tar -xzf "$old/data.tar.gz"
"$PROGRAM" >server.log 2>&1 &
server=$!
trap 'kill "$server" 2>/dev/null || true' EXIT
curl -fs --retry 30 --retry-delay 1 --retry-connrefused "$URL/healthz" >/dev/null
as_ann -f "$URL/login" -d 'name=ann&password=a+long+password' >/dev/null

for _ in $(seq 120); do
  case $(as_ann "$URL/audits/$queued") in *'"status":"queued"'*) sleep 0.5 ;; *) break ;; esac
done

expect "$(as_ann "$URL/audits/$queued")" '"waiting":[{"side":"sender","since":0,"cycles":1}]'
as_ann -f -w '\n' "$URL/audits/$empty" "$URL/audits/$wide" | cmp - "$old/finished.json"

# Another crashed simulation isn't given the old one's "clean".
: >nothing.csv
expect "$(as_ann "$URL/audits" -F name=empty -F sender=@nothing.csv -F receiver=@nothing.csv)" \
  'the sender trace has no cycles'

as_ann -f "$URL/audit-list" >list.html
for id in "$empty" "$wide" "$queued"; do expect "$(cat list.html)" "/audits/$id/report"; done
expect "$(cat list.html)" '(diff <code>…00000000000000000000000000000000</code>)'
test "$(grep -c 'had been waiting' list.html)" = 1

kill "$server"
wait "$server"
