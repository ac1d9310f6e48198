#!/bin/sh
# Runs test/full_lists.stet with the slowest lists, whose collectors already have 170 of the stickers
# that they list. Filling the store is too slow for the gate. Run it from the project's top.
SINGLES=170 slow/run.sh full_lists
