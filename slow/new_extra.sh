#!/bin/sh
# Runs test/new_extra.stet with each of the SIZES, which are collectors by stickers on a page.
# The last is the most that NOTES.md promises. Together they take 45 minutes and 8 GB.
# Run it from the project's top.
set -e
work=$(mktemp -d)
trap 'rm -rf "$work"' EXIT
stet build src/main.stet -o "$work/server"
stet build test/new_extra.stet -o "$work/script"
cd "$work"
port=${PORT:-8095}
for size in ${SIZES:-50000x50 380000x26 400000x50}; do
  COLLECTORS=${size%x*} PAGE_SIZE=${size#*x} \
    PROGRAM="$work/server" PORT=$port URL="http://127.0.0.1:$port" ./script
  rm -r data
done
