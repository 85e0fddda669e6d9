# What the scripts use to run the built server, and to play Ann. It has no #! line, so that it isn't
# run as a test.
#
# A script starts in an empty folder, with the program's path in PROGRAM, a free port in PORT, and
# that port's address in URL.

# Any arguments are settings, such as QUOTA_BYTES=100.
start() {
  env "$@" "$PROGRAM" >>server.log 2>&1 &
  server=$!
  trap 'kill "$server" 2>/dev/null || true' EXIT
  curl -fs --retry 30 --retry-delay 1 --retry-connrefused "$URL/healthz" >/dev/null
}

# Fails unless the server stops cleanly.
stop() { kill "$server"; wait "$server"; }

as_ann() { curl -sS -b cookies -c cookies "$@"; }
sign_up() { as_ann -f "$URL/join" -d 'name=ann&password=a+long+password' >/dev/null; }
log_in() { as_ann -f "$URL/login" -d 'name=ann&password=a+long+password' >/dev/null; }

# Waits until the answer at the path $1 has no queued audit, or for at most $2 seconds.
wait_while_queued() {
  for _ in $(seq $(($2 * 2))); do
    case $(as_ann "$URL$1") in *'"status":"queued"'*) sleep 0.5 ;; *) break ;; esac
  done
}

# Fails unless the text in $1 contains $2.
expect() {
  case "$1" in *"$2"*) ;; *) echo "expected $2 in $1" >&2; exit 1 ;; esac
}
