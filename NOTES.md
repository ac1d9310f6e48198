# Notes

## Open questions about the spec

SPEC.md is a short brief, so these were decided here. The owner may want them otherwise.

- **Whose midnight?** The server's, which the setting TZ chooses. All collectors share it.
- **What is a page bonus?** Points on a leaderboard. Extra stickers would break "one packet a day".
- **May a collector wish for a sticker that they already have?** No. Otherwise two offers with the
  same wish could both be filled, and cost two spares for one useful sticker.
- **Who gets a sticker that several offers want?** Whoever is in its loop. Among several offers *of*
  one sticker, the oldest is traded first.
- **Can a collector leave?** No. Deleting an account would destroy numbered copies, empty an album
  and leave holes in other people's travels.

## Rules that must always hold

1. I never give up a sticker without receiving one that I asked for.
2. A sticker that I've pasted into my album never moves.
3. The exchange leaves the number of copies of every sticker exactly as it was.
4. Nobody but me can paste or offer my stickers, and only those that I offer are traded. The exchange
   pastes what I win only if I asked it to, and leaves my offer as it is until its last night.
5. Everyone gets one packet a day, and asking again doesn't change what's in it.
6. I get my best wish that's still available, and never a sticker that I already have.
7. Every full page's bonus is paid, once and not before its midnight, and no other page's is.
8. A copy's travels are true: who found it and when, and every hand that it has passed through.

## Other rules that a user would notice

- A set is one album page. It has 1 to 50 stickers, and there can be 500 sets. An id is 1 to 32
  lower-case letters, digits or hyphens, and no two stickers share one, even in different sets.
- A set that's out of print can still be pasted, traded and finished.
- Each of a packet's stickers is drawn by itself from all that are in print, with weights of 20 for a
  common, 8 for an uncommon, 3 for a rare and 1 for a legendary. So a packet may have doubles.
- A packet's seed is the date and a secret that's made when its collector joins.
- A day's packet can't be opened on a later day. If no set is in print, asking doesn't use it up.
- Any copy that isn't pasted is a spare, even a collector's only one.
- An offer has 1 to 20 different wishes. A collector can have 30 offers, and the exchange 50,000.
- A wish is passed over on any night when its collector has that sticker, or has just won it with
  another offer.
- An offer that isn't filled stays for 30 nights. Replacing it starts those again, and sends it to
  the back of its sticker's queue. Pasting the copy withdraws it.
- A copy moves at most once a night, and arrives without its old offer.
- If the server is down at midnight, it holds one exchange when it starts, however many it missed.
- A page that's finished by day is paid at the next midnight, and one that the exchange finishes is
  paid that night. Collectors with equal points share a rank.
- Any collector can see every offer, every copy's owner and travels, and everyone's points.
- An editor can collect too.
