# Notes

## Open questions about the spec

None.

## Rules that must always hold

1. I never give up a sticker without receiving one that I asked for.
2. A sticker that I've pasted into my album never moves.
3. The exchange leaves the number of copies of every sticker exactly as it was.
4. Nobody but me can paste or offer my stickers, and only those that I offer, by hand or by my want
   list, are traded. The exchange pastes what I win only if I asked it to, and leaves my offer as it
   is until its last night.
5. Everyone gets one packet a day, and asking again doesn't change what's in it.
6. I get my best wish that's still available, and never a sticker that I already have.
7. Every finished page's bonus is paid, once and not before its midnight, and no other page's is. A
   page is finished when all of its stickers but the extras are pasted.
8. A copy's travels are true: who found it and when, and every hand that it has passed through.
9. My want list never takes my last copy of a sticker, even if all my hand offers are filled that
   night.
10. My list gives up only doubles that it allows, each for one sticker that's on it and that I lacked.
11. Only I can change my list, or see it.
12. Only an editor makes a sticker an extra. It's one for good, and every page needs at least one
    sticker.
13. An extra is drawn, traded and pasted like any other sticker. Making one moves no copy, and changes
    no offer or list.
14. Nobody can stop a night's exchange by playing during it, or by repeating a request.
15. A write that's turned away during the exchange changes nothing, and one that's accepted is never
    lost.
16. Once an editor is removed, nobody can change a set with their password or tokens.

## Other rules that a user would notice

- Midnight is the server's, which the setting TZ chooses. All collectors share it.
- A set is one album page. It has 1 to 50 stickers, and there can be 500 sets. An id is 1 to 32
  lower-case letters, digits or hyphens, and no two stickers share one, even in different sets.
- A set that's out of print can still be pasted, traded and finished.
- Each of a packet's stickers is drawn by itself from all that are in print, with weights of 20 for a
  common, 8 for an uncommon, 3 for a rare and 1 for a legendary. So a packet may have doubles.
- A packet's seed is the date and a secret that's made when its collector joins.
- A day's packet can't be opened on a later day. If no set is in print, asking doesn't use it up.
- Any copy that isn't pasted is a spare, even a collector's only one.
- An offer has 1 to 20 different wishes. A collector can have 30 offers, and the exchange 50,000.
- A hand offer can't wish for a sticker that its collector already has. A want list can.
- A sticker that several offers want goes to whoever is in its loop. Among several offers *of* one
  sticker, hand offers are traded first, oldest first, and then doubles, lowest serial first.
- Each offer gets its own best wish, and a collector's offers don't make room for each other. If one
  wishes for a wren or a rook and another just for a wren, the first may take the wren and leave the
  second with nothing.
- A wish is passed over on any night when its collector has that sticker, or has just won it with
  another offer.
- An offer that isn't filled stays for 30 nights. Replacing it starts those again, and sends it to
  the back of its sticker's queue. Pasting the copy withdraws it.
- A want list never causes a hand offer to be refused, and its doubles aren't shown as offers.
- By day on a list's `last_night`, its `doubles` is empty. That shows what the coming midnight would
  offer, and the last night was the midnight that began that day.
- A want list may repeat its wishes, and is kept as it was sent. Only the 64 KB limit on a request
  stops that, since the 200 are counted once it's spelled out.
- Nothing limits the number of lists, and each one that isn't resting adds to the night's work.
  README.md says how many are known to fit.
- `set:ID` goes rarest first, extras included, so a list can take an extra in place of the sticker that
  its page needs.
- A sticker that's on offer takes one of a double's 20 wishes even if that offer can never be filled.
  So twenty such offers can shut out a trade that's further down the list.
- A double counts as on offer, and takes up a place, even if nothing that it may go for is on offer.
- A hand offer whose last night passed while the server was down lapses at the next exchange. Until
  that's over, its copy is still set aside and still takes one of its collector's 30 places.
- A list's `last_night` goes by the clock at the latest save or new packet, even if it was set back.
- A copy moves at most once a night, and arrives without its old offer.
- If the server is down at midnight, it holds one exchange when it starts, however many it missed.
  Its swaps have that day's date, and a bonus that was waiting keeps the date that it was due.
- A page's bonus is points on the leaderboard. Extras don't change it, and pasting one earns nothing.
- A page whose only gap is made an extra is finished at that moment. Its bonus is paid at the next
  midnight, even to a collector who has stopped playing.
- An extra that would finish more than some 400,000 pages at once may be refused for its size, and
  then nothing changes.
- A page that's finished by day is paid at the next midnight, and one that the exchange finishes is
  paid that night. Collectors with equal points share a rank.
- Any collector can see every hand offer, every copy's owner and travels, and everyone's points.
- An editor can collect too, though by taking the other sets out of print for a moment they can
  choose which set their own packet comes from. They can finish their own page by making extras.
- Nobody can change a password, so whoever has a removed editor's can still play as that collector.
- A start that's stopped by an unknown `REMOVE_EDITOR` has already added any new `EDITOR_NAME`. An empty
  `REMOVE_EDITOR` removes nobody.
- Names can look alike. `аnn`, with a Cyrillic а, can join beside `ann`, and `ｅdna` beside the editor.
- A token ends 30 days after logging in, however often it's used.
- A collector can't leave, since their numbered copies are part of other people's travels.
- Nothing stops one person from having many accounts, and one address can make 600 an hour. Each gets
  a packet a day, and 1,667 of them can keep the exchange full, so that nobody else can add an offer
  and every double waits.
- Idempotency keys that an older build stored stay in memory until their day is up.
- If TZ is changed or the clock is wrong, the game goes by the clock, and undoes nothing. A date's
  midnight may come twice, and a copy can then move at each. A bonus that's due keeps the old zone's
  midnight. A clock that's far ahead lapses every hand offer, and a page that's finished meanwhile
  waits for that far date. If it's a day ahead and is then put right, the next real midnight has no
  exchange, since that date's was held early.
- A game lasts for ever, and every copy and swap stays in memory. Once too little is free, the
  exchange fails and is tried again. Only the log says so: `/healthz` passes, and `/morning` shows no
  swaps.
