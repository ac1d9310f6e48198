#!/bin/sh
# Runs test/veterans.stet with 12,000 collectors, who hold 22 million copies. Filling the store takes
# 20 minutes and 8 GB. Run it from the project's top.
set -e
work=$(mktemp -d)
trap 'rm -rf "$work"' EXIT
stet build src/main.stet -o "$work/server"
stet build test/veterans.stet -o "$work/script"
cd "$work"
port=${PORT:-8095}
COLLECTORS=${COLLECTORS:-12000} PROGRAM="$work/server" PORT=$port URL="http://127.0.0.1:$port" ./script
