#!/bin/sh
# Runs test/new_extra.stet with pages of 50 stickers, so that 50,000 albums hold 2.5 million copies.
# That's too slow and too large for the gate. Run it from the project's top.
set -e
work=$(mktemp -d)
trap 'rm -rf "$work"' EXIT
stet build src/main.stet -o "$work/server"
stet build test/new_extra.stet -o "$work/script"
cd "$work"
port=${PORT:-8095}
COLLECTORS=${COLLECTORS:-50000} PAGE_SIZE=${PAGE_SIZE:-50} \
  PROGRAM="$work/server" PORT=$port URL="http://127.0.0.1:$port" ./script
