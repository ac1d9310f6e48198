# Notes

## Open questions about the spec

None. The limits here and in README.md are settled as they're built.

## Rules that must always hold

The first three are the spec's promises.

1. I never give up a sticker without receiving one that I asked for.
2. A sticker that I've pasted into my album never moves.
3. The exchange leaves the number of copies of every sticker exactly as it was.
4. Nobody but me can paste or offer my stickers, and only those that I offer, by hand or by my want
   list, are traded. The exchange pastes what I win only if I asked it to, and leaves my offer as it
   is until its last night.
5. I get my best wish that's still available, and never a sticker that I already have.
6. My want list gives up only doubles that it allows, each for one sticker that's on it and that I
   lacked. It never takes my last copy of a sticker, even if all my hand offers are filled that night.
7. Only I can change my list, or see it.
8. Everyone gets one packet a day, and asking again doesn't change what's in it.
9. A copy's travels are true: who found it and when, and every hand that it has passed through.
10. Every finished page's bonus is paid, once and not before its midnight, and no other page's is. A
    page is finished when all of its stickers but the extras are pasted, and it needs at least one.
11. Only an editor makes a sticker an extra, and it's one for good. It's drawn, traded and pasted like
    any other sticker, and making it moves no copy and changes no offer or list.
12. Once an editor is removed, nobody can change a set with their password or tokens.
13. Nobody can stop a night's exchange by playing during it, or by repeating a request. A write that's
    turned away meanwhile changes nothing, and one that's accepted is never lost.

## Other rules that a user would notice

### Sets and packets

- A set has 1 to 50 stickers, and there can be 500 sets. An id is 1 to 32 lower-case letters, digits
  or hyphens, and no two stickers share one, even in different sets.
- A set that's out of print can still be pasted, traded and finished.
- Each of a packet's stickers is drawn by itself from all that are in print, with weights of 20 for a
  common, 8 for an uncommon, 3 for a rare and 1 for a legendary. So a packet may have doubles. Its
  seed is the date and a secret that's made when its collector joins.
- A day's packet can't be opened on a later day. If no set is in print, asking doesn't use it up.

### Hand offers

- Any spare can be offered, even a collector's only copy. An offer has 1 to 20 different wishes, none
  for a sticker that its collector has. A collector can have 30 offers, and the exchange 50,000.
- An offer that isn't filled stays for 30 nights. A sticker's offers are traded oldest first. Replacing
  one starts its nights again and sends it to the back of that queue. Pasting the copy withdraws it.

### Want lists

- A list may repeat its wishes, and is kept as it was sent. Only the 64 KB limit on a request stops
  that, since the 200 are counted once it's spelled out.
- A double takes up a place, and counts as on offer, even if nothing that it may go for is on offer.
  Any sticker that's on offer takes one of a double's 20 wishes, even if that offer can never be
  filled. So twenty such offers can shut out a trade that's further down the list.

### The exchange

- A sticker that several offers want goes to whoever is in its loop. A copy moves at most once a night.
- Each offer gets its own best wish, and a collector's offers don't make room for each other. A wish is
  passed over if its collector has that sticker, or has just won it with another offer. So if one offer
  wishes for a wren or a rook and another just for a wren, the first may take the wren and leave the
  second with nothing.

### Points

- A page's bonus is the same whatever its extras, and pasting an extra earns nothing.
- Collectors with equal points share a rank.

### Accounts and editors

- Any collector can see every hand offer, every copy's owner and travels, and everyone's points.
- Names that differ only in case are one name, but names can look alike. `аnn`, with a Cyrillic а, can
  join beside `ann`, and `ｅdna` beside the editor.
- A token ends 30 days after logging in, however often it's used.
- Nobody can change a password, so whoever has a removed editor's can still play as that collector.
- A collector can't leave, since their numbered copies are part of other people's travels.
- An editor can collect too, though by taking the other sets out of print for a moment they can
  choose which set their own packet comes from. They can finish their own page by making extras.
- A start that's stopped by an unknown `REMOVE_EDITOR` has already added any new `EDITOR_NAME`. An empty
  `REMOVE_EDITOR` removes nobody.

### Missed midnights and wrong clocks

- If the server is down at midnight, it holds one exchange when it starts, however many it missed.
  Its swaps have that day's date, and a bonus that was waiting keeps the date that it was due. A hand
  offer whose last night passed meanwhile lapses in that exchange. Until it's over, that copy is still
  set aside and still takes one of its collector's 30 places.
- If `TZ` is changed or the clock is wrong, the game goes by the clock, and undoes nothing.
  - A date's midnight may come twice, and a copy can then move at each.
  - A bonus that's due keeps the old zone's midnight.
  - A list's `last_night` goes by the clock at the latest save or new packet, even if it was set back.
  - A clock that's far ahead lapses every hand offer, and a page that's finished meanwhile waits for
    that far date.
  - If it's a day ahead and is then put right, the next real midnight has no exchange, since that
    date's was held early.

### Large games

- Nothing stops one person from having many accounts, and one address can make 600 an hour. Each gets
  a packet a day, and 1,667 of them can keep the exchange full, so that nobody else can add an offer
  and every double waits.
- An extra that would finish more than some 400,000 pages at once may be refused for its size, and
  then nothing changes.
- A game lasts for ever, and every copy and swap stays in memory. So do the idempotency keys that an
  older build stored, until their day is up. Once too little is free, the exchange fails and is tried
  again. Only the log says so: `/healthz` passes, and `/morning` shows no swaps.
