#!/bin/sh
# Has the pair that's slowest to save make room by deleting the most audits that an engineer may
# have, each with a full summary. It's all one change, which has to fit an upload's limits.
set -e
. "$(dirname "$0")/helpers.sh"

ids_in() { grep -oE '"[0-9a-f]{32}"' "$@"; }

# Prints the status of an upload that may make room, and leaves its answer in reply.json.
make_room() {
  as_ann "$URL/audits" -F make_room=true -F "sender=@$1" -F "receiver=@$2" \
    -o reply.json -w '%{http_code}'
}

start QUOTA_BYTES=$((1 << 30))
sign_up

printf '1,1,a%031d\n' $(seq 10) >sender.csv
printf '1,1,b%031d\n' $(seq 10) >receiver.csv
seq 10000 | awk -v url="$URL/audits" -v session="$(awk 'NF == 7 { print $6 "=" $7 }' cookies)" '{
  if (NR > 1) print "next"
  print "url " url "\nheader \"cookie: " session "\"\nform name=" $1
  print "form sender=@sender.csv\nform receiver=@receiver.csv"
}' >uploads
curl --no-progress-meter --parallel --parallel-max 8 -K uploads | ids_in | LC_ALL=C sort >oldest_first
test "$(wc -l <oldest_first)" -eq 10000

wait_while_queued "/audits?limit=200" 120

# This pair fits the quota, so it deletes nothing, and is one audit too many.
test "$(make_room sender.csv receiver.csv)" = 409

{ printf 0,0,0; head -c 16777211 /dev/zero | tr '\0' '\n'; } >blank.csv
stop
start QUOTA_BYTES=$(((32 << 20) - 1))
test "$(make_room blank.csv blank.csv)" = 403

stop
start QUOTA_BYTES=$((32 << 20))
test "$(make_room blank.csv blank.csv)" = 202
sed 's/.*"deleted"://' reply.json | ids_in | cmp - oldest_first
test "$(as_ann -f "$URL/audits" | grep -o '"id"' | wc -l)" -eq 1

# Only the new audit's files are left, beside the store's own.
count_files() { ls data/blobs | grep -cE '^[0-9a-f]{32}$'; }
for _ in $(seq 240); do
  if [ "$(count_files)" -le 4 ]; then break; fi
  sleep 0.5
done

test "$(count_files)" -le 4
stop
