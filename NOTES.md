# Notes

## Open questions about the spec

SPEC.md is a short brief, so these were decided here. The owner may want them otherwise.

- **Whose midnight?** The server's, which the setting TZ chooses. All collectors share it.
- **What is a page bonus?** Points on a leaderboard. Extra stickers would break "one packet a day".
- **May a collector wish for a sticker that they already have?** No. Otherwise two offers with the
  same wish could both be filled, and cost two spares for one useful sticker.
- **Who gets a sticker that several offers want?** Whoever is in its loop. Among several offers *of*
  one sticker, the oldest is traded first.
- **Can a collector leave?** No. Deleting an account would destroy numbered copies, empty an album
  and leave holes in other people's travels.

## Rules that must always hold

1. I never give up a sticker without receiving one that I asked for.
2. A sticker that I've pasted into my album never moves.
3. The exchange leaves the number of copies of every sticker exactly as it was.
4. Nobody but me can paste or offer my stickers, and only those that I offer are traded.
5. Everyone gets one packet a day, and asking again doesn't change what's in it.
6. I get my best wish that's still available, and never a sticker that I already have.
7. A page's bonus is paid once, and only for a page that's full.
