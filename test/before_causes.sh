#!/bin/sh
# Starts the built server on before_causes/data.tar.gz, from a version that gave no causes.
# Ann had uploaded one pair twice, and the server was killed with one audit done and one queued.
# The JSON files beside it are what that server sent for the one that was done.
set -e
. "$(dirname "$0")/helpers.sh"

old=$(dirname "$0")/before_causes
finished=06647c0bd199c16dc7d82b837437b9b2
queued=06647c0be0ef887a5923dc65b2701a93

tar -xzf "$old/data.tar.gz"
start
log_in
wait_while_queued "/audits/$queued" 60

as_ann -f "$URL/audits/$finished" | cmp - "$old/audit.json"
as_ann -f "$URL/audits/$finished/report" | cmp - "$old/report.json"
test "$(as_ann -o refusal.json -w '%{http_code}' "$URL/audits/$finished/findings")" = 409
expect "$(cat refusal.json)" '"error":"no_report"'
expect "$(cat refusal.json)" '"message":"this audit is too old to have a findings file"'

expect "$(as_ann "$URL/audits/$queued")" '"corrupted":1,"lost":0,"trailing":0,"unexpected":1'
expect "$(as_ann "$URL/audits/$queued/findings")" 'sender,3,dropped,corrupted,b,1,f,4'

as_ann -f "$URL/audit-list" >list.html
expect "$(cat list.html)" "/audits/$finished/report"
expect "$(cat list.html)" "/audits/$queued/findings"
test "$(grep -c "/audits/$finished/findings" list.html)" = 0
test "$(grep -c 'Causes:' list.html)" = 1

# The older audit's findings are the page's last list.
findings=$(printf '<li>%s</li>' \
  'sender cycle 1: the payload changed during a stall' \
  'sender cycle 1: valid was withdrawn before the beat was accepted' \
  'sender cycle 3: this beat was dropped' \
  'receiver cycle 1: this beat is a duplicate' \
  'receiver cycle 3: this beat is a duplicate')
expect "$(grep '<ul>' list.html | tail -n 1)" "<ul>$findings</ul>"

stop
