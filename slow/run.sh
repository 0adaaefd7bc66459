#!/bin/sh
# Builds the server, and runs the named scripts against it one at a time, or else all of those in
# slow/. Each starts in an empty folder. Set PORT if 8089 is in use.
set -eu
cd "$(dirname "$0")/.."
[ $# -gt 0 ] || set -- slow/*.stet

work=$(mktemp -d)
trap 'rm -rf "$work"' EXIT
stet build
export PROGRAM="$PWD/tmp/main" PORT="${PORT:-8089}"
export URL="http://127.0.0.1:$PORT"

for script in "$@"; do
  echo "== $script"
  stet build "$script" --dev -o "$work/script"
  (cd "$(mktemp -d "$work/XXXXXX")" && "$work/script" 2>"$work/log") || {
    tail -n 20 "$work/log"
    echo "$script failed."
    exit 1
  }
done

echo "All passed."
