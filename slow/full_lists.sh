#!/bin/sh
# Runs test/full_lists.stet with the slowest lists, whose collectors already have 170 of the stickers
# that they list. Filling the store is too slow for the gate. Run it from the project's top.
set -e
work=$(mktemp -d)
trap 'rm -rf "$work"' EXIT
stet build src/main.stet -o "$work/server"
stet build test/full_lists.stet -o "$work/script"
cd "$work"
port=${PORT:-8095}
SINGLES=170 PROGRAM="$work/server" PORT=$port URL="http://127.0.0.1:$port" ./script
