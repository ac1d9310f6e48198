#!/bin/sh
# Runs test/new_extra.stet with each of the SIZES, which are collectors by stickers on a page.
# The last is the most that NOTES.md promises. Together they take half an hour and 8 GB.
# Run it from the project's top.
set -e
for size in ${SIZES:-50000x50 380000x26 400000x50}; do
  COLLECTORS=${size%x*} PAGE_SIZE=${size#*x} slow/run.sh new_extra
done
