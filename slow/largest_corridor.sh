#!/bin/sh
# Runs test/largest.py with all 200 intersections, which can take over a minute. Build first, with
# `stet build`.
set -e
top=$(cd "$(dirname "$0")/.." && pwd)
scratch=$(mktemp -d)
trap 'rm -r "$scratch"' EXIT
cd "$scratch"

export PROGRAM="$top/tmp/main" PORT="${PORT:-8080}"
export URL="http://127.0.0.1:$PORT"
"$top/kit/bin/with-database" python3 "$top/test/largest.py" 200
