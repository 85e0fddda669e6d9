#!/bin/sh
# Runs the built server, for what a simulation can't show: real sockets and files. It starts in an
# empty folder, with the program's path in PROGRAM, a free port in PORT, and its address in URL.
set -e

start() {
  "$PROGRAM" >>server.log 2>&1 &
  server=$!
  curl -fs --retry 30 --retry-delay 1 --retry-connrefused "$URL/healthz" >/dev/null
}

trap 'kill "$server" 2>/dev/null || true' EXIT
start
as_ann() { curl -fsS -b cookies -c cookies "$@"; }
as_ann "$URL/join" -d 'name=ann&password=a+long+password' >/dev/null

echo 1,1,a >trace.csv
as_ann "$URL/audits" -F name=smoke -F sender=@trace.csv -F receiver=@trace.csv | grep -q smoke

kill "$server"
wait "$server"
