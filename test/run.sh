#!/bin/sh
# Runs the largest pair through the built server, for what a simulation can't show: real sockets and
# files, time and memory.
set -e
. "$(dirname "$0")/helpers.sh"

upload() { as_ann "$URL/audits" -F "sender=@$1" -F "receiver=@$2"; }
id_of() { sed 's/.*"id":"\([^"]*\)".*/\1/'; }

start
sign_up

# Each trace has 250,000 beats, in just under 16 MiB. Of every ten, one is lost and one is repeated.
awk 'BEGIN {
  for (i = 0; i < 250000; i++) {
    line = sprintf("1,1,f%055d%06x", 0, i)
    print line >"sender.csv"
    if (i % 10 != 0) print line >"receiver.csv"
    if (i % 10 == 5) print line >"receiver.csv"
  }
}'

id=$(upload sender.csv receiver.csv | id_of)

# The audit outlasts a crash, which usually comes while it's running.
kill -9 "$server"
wait "$server" 2>/dev/null || true
start
wait_while_queued "/audits/$id" 120

expect "$(as_ann "$URL/audits/$id")" '"matched":225000,"dropped":25000,"duplicated":25000'
as_ann -f "$URL/audits/$id/report" >report.json
test "$(tr '{' '\n' <report.json | grep -c '"status"')" = 500000
expect "$(as_ann "$URL/audits/$id")" '"repeated":25000,"corrupted":0,"lost":25000'
test "$(as_ann -f "$URL/audits/$id/findings" | wc -l)" -eq 50001
as_ann -f "$URL/audits/$id/sender" | cmp - sender.csv
expect "$(as_ann -N --max-time 2 "$URL/events" 2>/dev/null || true)" changed

# Every beat here is corrupted, which gives the largest report and findings for a pair's size.
# README.md allows 25 times a pair for all of its files.
awk 'BEGIN {
  for (i = 0; i < 250000; i++) {
    print "1,1," substr("xz0123456", i % 9 + 1, 1) >"narrow_sender.csv"
    print "1,1," substr("789abcdef", i % 9 + 1, 1) >"narrow_receiver.csv"
  }
}'

id=$(upload narrow_sender.csv narrow_receiver.csv | id_of)
wait_while_queued "/audits/$id" 120
expect "$(as_ann "$URL/audits/$id")" '"corrupted":250000'
as_ann -f "$URL/audits/$id/report" >report.json
as_ann -f "$URL/audits/$id/findings" >findings.csv
test "$(wc -l <findings.csv)" -eq 500001
pair_bytes=$(cat narrow_sender.csv narrow_receiver.csv | wc -c)
test $((pair_bytes + $(cat report.json findings.csv | wc -c))) -le $((pair_bytes * 25))

# Where they all match, a pair still takes only 12.2 times its size.
yes 1,1,a | head -n 250000 >narrow.csv
id=$(upload narrow.csv narrow.csv | id_of)
wait_while_queued "/audits/$id" 120
as_ann -f "$URL/audits/$id/report" >report.json
as_ann -f "$URL/audits/$id/findings" >findings.csv
pair_bytes=$((2 * $(wc -c <narrow.csv)))
test $((pair_bytes + $(cat report.json findings.csv | wc -c))) -le $((pair_bytes * 122 / 10))

# The longest hang, on both sides.
yes 1,0,a | head -n 250000 >hung.csv
id=$(upload hung.csv hung.csv | id_of)
wait_while_queued "/audits/$id" 120
expect "$(as_ann "$URL/audits/$id")" '{"side":"receiver","since":0,"cycles":250000}]'

# The widest payload arrives with all of its 67 million bits wrong, and its summary stays small.
widest() { printf 1,1,; head -c 16777212 /dev/zero | tr '\0' "$1"; }
widest a >wide_sender.csv
widest 5 >wide_receiver.csv
id=$(upload wide_sender.csv wide_receiver.csv | id_of)
wait_while_queued "/audits/$id" 120
audit=$(as_ann "$URL/audits/$id")
expect "$audit" '"bad_bits":[{"bit":0,"rose":1,"fell":0,"unknown":0},{"bit":1,"rose":0,"fell":1,'
expect "$audit" '"diff":"ffffffffffffffffffffffffffffffff…","highest_bit":67108847}'
test ${#audit} -lt 2000
test "$(as_ann -f "$URL/audits/$id/findings" | tail -n 1 | cut -d , -f 8 | tr -cd f | wc -c)" \
  -eq 16777212

# One more cycle, or one byte over 16 MiB, is refused.
{ cat sender.csv; echo 0,0,0; } >too_long.csv
expect "$(upload too_long.csv receiver.csv)" 'line 250001 of the sender trace'
{ printf 0,0,0; head -c 16777211 /dev/zero | tr '\0' '\n'; } >blank.csv
{ cat blank.csv; echo; } >too_big.csv
expect "$(upload sender.csv too_big.csv)" 'the receiver trace is over 16777216 bytes'

# So is the longest name, in the charset that takes the most memory to read.
head -c 33554432 /dev/zero | LC_ALL=C tr '\0' '\351' >name.txt
echo 0,0,0 >idle.csv
for part in '<name.txt' @name.txt; do
  expect "$(as_ann "$URL/audits" -F "name=$part;type=text/plain; charset=iso-8859-1" \
    -F sender=@idle.csv -F receiver=@idle.csv)" 'name: is too long'
done

# The store's journal escapes line feeds and the byte 251, so these pairs take the longest to save.
{ printf '0,0,0\n#'; head -c 16777209 /dev/zero | LC_ALL=C tr '\0' '\373'; } >comment.csv
for trace in comment.csv blank.csv; do
  expect "$(upload "$trace" "$trace")" '"queued"'
done

stop
