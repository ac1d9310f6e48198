#!/bin/sh
# Runs test/finished_pages.stet with pages of 50 stickers, so that the albums hold 2.5 million
# copies. That's too slow and too large for the gate. Run it from the project's top.
PAGE_SIZE=${PAGE_SIZE:-50} slow/run.sh finished_pages
