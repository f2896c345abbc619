#!/bin/sh
# Runs the checks that are too slow for the gate. Run `stet build` first.
set -eu

top=$(cd "$(dirname "$0")/.." && pwd)
export PROGRAM="$top/tmp/main"
folder=$(mktemp -d)
trap 'rm -r "$folder"' EXIT
cd "$folder"

"$top/slow/add.sh"
"$top/test/large.py" --erase-all
"$top/test/history.py" --full-size
