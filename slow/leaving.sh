#!/bin/sh
# An engineer leaves with some twenty of the largest pairs still queued, while another goes on
# uploading. It takes 3 GB of disk and every core, so the gate doesn't run it. Run it from an empty
# folder, with the built program's path in PROGRAM and a free port in PORT.
set -e
URL=http://127.0.0.1:$PORT
. "$(dirname "$0")/../test/helpers.sh"

# The reports that finish meanwhile need room too.
start QUOTA_BYTES=4000000000

as() { name=$1; shift; curl -fsS -o /dev/null -b "$name" "$@"; }
for name in ann bob; do
  as "$name" -c "$name" "$URL/join" -d "name=$name&password=a+long+password"
done

# The sides have the same payloads in opposite orders, which takes the longest to audit.
awk 'BEGIN {
  for (i = 0; i < 250000; i++) {
    printf "1,1,f%055d%06x\n", 0, i >"sender.csv"
    printf "1,1,f%055d%06x\n", 0, 249999 - i >"receiver.csv"
  }
}'

for run in $(seq 30); do
  as ann "$URL/audits" -F "name=$run" -F sender=@sender.csv -F receiver=@receiver.csv
done

as ann -X DELETE "$URL/me"

# Bob's files are all small, so any large one is Ann's.
echo 1,1,a >small.csv
for run in $(seq 600); do
  as bob "$URL/audits" -F "name=$run" -F sender=@small.csv -F receiver=@small.csv \
    -w '%{time_total}\n' >>waits
  left=$(find data/blobs -type f -size +1000k | wc -l)
  if [ "$left" = 0 ]; then break; fi
  sleep 0.2
done

longest=$(sort -n waits | tail -1)
echo "Bob waited at most $longest s, and $left of Ann's files are left."
test "$left" = 0
awk "BEGIN { exit !($longest < 3) }"
