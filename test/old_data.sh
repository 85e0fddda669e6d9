#!/bin/sh
# Starts the built server on data from before there were causes, which is in old_data/data.tar.gz.
# Ann had uploaded one pair twice, and the server was killed with one audit done and one queued.
# The JSON files beside it are what that server sent for the one that was done.
set -e
old=$(dirname "$0")/old_data
finished=06647c0bd199c16dc7d82b837437b9b2
waiting=06647c0be0ef887a5923dc65b2701a93

as_ann() { curl -sS -b cookies -c cookies "$@"; }

# Fails unless the text in $1 contains $2.
expect() {
  case "$1" in *"$2"*) ;; *) echo "expected $2 in $1" >&2; exit 1 ;; esac
}

tar -xzf "$old/data.tar.gz"
"$PROGRAM" >server.log 2>&1 &
server=$!
trap 'kill "$server" 2>/dev/null || true' EXIT
curl -fs --retry 30 --retry-delay 1 --retry-connrefused "$URL/healthz" >/dev/null
as_ann -f "$URL/login" -d 'name=ann&password=a+long+password' >/dev/null

for _ in $(seq 120); do
  case $(as_ann "$URL/audits/$waiting") in *'"status":"queued"'*) sleep 0.5 ;; *) break ;; esac
done

as_ann -f "$URL/audits/$finished" | cmp - "$old/audit.json"
as_ann -f "$URL/audits/$finished/report" | cmp - "$old/report.json"
test "$(as_ann -o /dev/null -w '%{http_code}' "$URL/audits/$finished/findings")" = 409

expect "$(as_ann "$URL/audits/$waiting")" '"corrupted":1,"lost":0,"trailing":0,"unexpected":1'
expect "$(as_ann "$URL/audits/$waiting/findings")" 'sender,3,dropped,corrupted,b,1,f,4'

as_ann -f "$URL/audit-list" >list.html
expect "$(cat list.html)" "/audits/$finished/report"
expect "$(cat list.html)" '<li>sender cycle 3: this beat was dropped</li>'
expect "$(cat list.html)" "/audits/$waiting/findings"
test "$(grep -c "/audits/$finished/findings" list.html)" = 0
test "$(grep -c 'Causes:' list.html)" = 1

kill "$server"
wait "$server"
