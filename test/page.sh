#!/bin/sh
# Runs the page's script against the built server. Stet's simulated browser can't run JavaScript of
# ours, so this takes Node 20 or later, by the name `nodejs`.
if ! command -v nodejs >/dev/null; then
  echo "nodejs isn't on the PATH" >"$SKIP_FILE"
  exit 0
fi

exec nodejs "$(dirname "$0")/page.mjs"
