#!/bin/sh
# Builds the server and one script from test/, and runs that in an empty folder, as the gate would.
# Run it from the project's top, with the script's settings, as in `SINGLES=50 slow/run.sh full_lists`.
set -e
script=${1:?name a script in test/}
work=$(mktemp -d)
trap 'rm -rf "$work"' EXIT
stet build src/main.stet -o "$work/server"
stet build "test/$script.stet" -o "$work/script"
cd "$work"
port=${PORT:-8095}
PROGRAM="$work/server" PORT=$port URL="http://127.0.0.1:$port" ./script
