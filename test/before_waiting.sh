#!/bin/sh
# Starts the built server on before_waiting/data.tar.gz, from a version that took empty traces and
# had no `waiting` or `highest_bit`. Ann had uploaded three pairs when that server was killed:
# - two empty traces, which were done
# - a sender that changed bit 200 in a stall, and then hung, which was done
# - a sender that hung, beside an empty receiver, which was queued
# finished.json is what that server sent for the two that were done.
set -e
. "$(dirname "$0")/helpers.sh"

old=$(dirname "$0")/before_waiting
empty=06647fd4661139dbd38902b874ad09cd
wide=06647fd4661cf0f37fbcaeb668f42283
queued=06647fd47576a03d42d99250073a3bba

tar -xzf "$old/data.tar.gz"
start
log_in
wait_while_queued "/audits/$queued" 60

expect "$(as_ann "$URL/audits/$queued")" '"waiting":[{"side":"sender","since":0,"cycles":1}]'
as_ann -f -w '\n' "$URL/audits/$empty" "$URL/audits/$wide" | cmp - "$old/finished.json"

# Another crashed simulation isn't given the old one's "clean".
: >nothing.csv
expect "$(as_ann "$URL/audits" -F name=empty -F sender=@nothing.csv -F receiver=@nothing.csv)" \
  'the sender trace has no cycles'

as_ann -f "$URL/audit-list" >list.html
for id in "$empty" "$wide" "$queued"; do expect "$(cat list.html)" "/audits/$id/report"; done
expect "$(cat list.html)" '(diff <code>…00000000000000000000000000000000</code>)'
test "$(grep -c 'had been waiting' list.html)" = 1

stop
