#!/bin/sh
# Runs test/veterans.stet with 12,000 collectors, who hold 22 million copies. Filling the store takes
# 20 minutes and 8 GB. Run it from the project's top.
COLLECTORS=${COLLECTORS:-12000} slow/run.sh veterans
