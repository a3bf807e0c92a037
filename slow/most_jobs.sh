#!/bin/sh
# Runs test/run.stet with the 100,000 jobs that the server can know. Under `stet test`, that takes
# over a minute.
set -e
cd "$(dirname "$0")/.."
folder=$(mktemp -d)
trap 'rm -r "$folder"' EXIT
stet build -o "$folder/main"
stet build test/run.stet --dev -o "$folder/run"
cd "$folder"
MOST_JOBS=1 PROGRAM="$folder/main" PORT="${PORT:-7171}" ./run
echo passed
