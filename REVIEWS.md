# Reviews

## 2027-01-08, of 302fc6c

Three bugs, all in large games. None lost data. Each was seen in the built server, on 4 cores with
24 GB, with sample data written straight to its store.

### Bugs, worst first

**1. A big night's exchange isn't held for as long as anyone keeps playing.**

- *Input:* the night of slow/full_lists.sh (1,700 lists with 30 doubles each). One more collector
  opens a packet half a second after midnight, and then sends `PUT /wants` two seconds after each reply.
- *Right answer:* those writes wait, and 49,300 swaps are saved. README.md says "Other writes wait while
  the exchange runs, and it's allowed 60 seconds". With no writer, this night took 21 seconds.
- *What it did:* the first write got its 201 after 10 seconds, and the exchange was thrown away. The log
  said "exchange is stuck … it took too long, so it wasn't saved". That happened 18 times running, over
  five minutes, and each try held a write up for 10 seconds. The swaps were saved only once the
  collector stopped.
- The night of 2,000 collectors in bug 2 also lost its first try this way, and that of 12,000 lost both
  that were watched. The 9-second night of test/full_lists.stet got through.

**2. The night passes 60 seconds at 12,000 lists, where README.md says some 150,000.**

- *Input:* 50 sets of 20 stickers (10 common, 6 uncommon, 3 rare and 1 legendary). 12,000 collectors have
  each opened 365 packets at the usual odds, pasted their first copy of all but the legendaries, and
  listed ten sets.
- *Right answer:* a night well within 60 seconds, or a true limit. NOTES.md sends the owner to that
  figure, and README.md gives 12 seconds for 30,000 lists.
- *What it did:* it took 65 seconds with no writer. With just 2,000 such collectors it took 12, which is
  enough for bug 1.

**3. An extra is refused inside its stated limits.**

- *Input:* the game of slow/new_extra.sh with `COLLECTORS=380000 PAGE_SIZE=26`. The editor makes the
  page's last sticker an extra.
- *Right answer:* 200, with 380,000 bonuses due. README.md allows it 60 seconds, and NOTES.md allows a
  refusal only above some 400,000 pages.
- *What it did:* 422 `over_cpu`, "more CPU time than a request's limit of 250 ms", after 10 to 16 seconds,
  and nothing was saved. That was three tries out of three, two of them with no other caller. 150,000
  pages of 50 worked, in 9 seconds.

### For the owner to decide

These were seen too. They follow the tickets or break no stated rule, but could hurt a collector.

- **A list can take an extra in place of the sticker that its page needs.** `set:ID` goes rarest first,
  extras included. With both on offer, Dee's only double went for the extra, and she got no bonus.
- **Names can look alike.** `аnn`, with a Cyrillic а, can join beside `ann`, and `ｅdna` beside the editor.
- **An editor can win by making extras.** Edna pasted one sticker, made the page's other one an extra,
  and led the leaderboard next morning. That's an open question in NOTES.md.
- **A clock that's a day ahead, and is then put right, skips the next real midnight's exchange,** since
  that date's was held early. NOTES.md says only that a midnight may come twice.
- These stated limits behave as NOTES.md says. With too little memory the exchange keeps failing while
  `/healthz` passes. A clock that's a year ahead lapses every offer and holds up a bonus. One of a
  collector's offers can take another's only wish. An extra that finishes 700,000 pages is refused.
  Filling the exchange from many accounts wasn't tried.

### Also tried, with nothing wrong

- Five random seasons of 42 nights and 12 collectors through the API, against a separate model of
  offers, lists, extras, swaps, albums, points, mornings and travels. They crossed a leap day, a new
  year, and skipped and repeated midnights, with two kills a day and some nights missed.
- Strangers, and collectors on the editor's routes. Odd ids, names, dates, bodies and cursors.
- 32 requests for one packet, and 100 to make all 50 of a page's stickers extras, many at a time.
- A kill during the exchange, and one just after an extra that finished 150,000 pages, which were each
  paid once. Data from before extras, a log cut short, and a second server on the same data.

## 2027-01-08, a second review of the same code

One new bug, which needs a large night on a small server. It lost no data. The three above are still
open. The large nights used sample data written to the store, and all else went through the API.

### Bug

**4. One new collector can stop the exchange for a day, with 15 seconds of requests.**

- *Input:* the night of test/largest.stet (50,000 offers), with `STET_MEMORY=1G`. Before midnight,
  someone joins and sends the same `PUT /wants` 8,000 times, each with a new `Idempotency-Key` header.
  Its `wishes` are one 32-letter sticker id 1,800 times over, which is 63 KB. Then they leave.
- *Right answer:* 50,000 swaps at midnight, whether those requests are taken or refused. They add one
  list of one sticker to the game, and README.md says that this night runs in 640 MB. NOTES.md allows
  for memory filling with copies and swaps, and not at one collector's will.
- *What it did:* all 8,000 got a 200, and the memory in use went from 86 MB to 523 MB. Every try at the
  exchange then logged "exchange is stuck … it ran out of memory", 21 times in 90 seconds, while
  `/healthz` passed. A restart didn't help. The swaps were saved once the clock was put on by 25 hours.
- That was two runs out of two. The night was saved in 640 MB with no such requests, in 1 GB with the
  same requests but no header, and in 4 GB after 36,000 with the header.

**Bug 1 is wider than it says above.** The night of test/full_lists.stet took 16 seconds this time,
and was thrown away on all three tries in the minute that it was watched. The only caller opened a
packet, and then asked to see it again every two seconds. That night is about the size that the want
lists' ticket requires. Reads, wrong logins and bonuses that were due didn't stop a night.

### For the owner to decide

- **Twenty offers that can never be filled can shut out a list's real trade.** Ann listed `set:fish`
  and then wren, and Bob offered a wren for her double. Mal offered 20 different fish for a sticker
  that nobody has. Those took all of her double's wishes, so nothing moved in five nights. Without
  Mal's offers, she got the wren. That follows the ticket.
- **One person can close the exchange for 30 nights,** as NOTES.md warns. 1,667 accounts with six
  packets each made 50,000 offers that couldn't be filled. Cy's offer was then refused, and two lists
  that matched each other didn't trade.
- **Bug 4's keys can also get other people's packets refused, even in a tiny game.** In 1 GB, some 150
  accounts sent 670,000 small writes with keys in three minutes, after 8,000 large ones. Others then
  got a 507 for a packet or an offer. That cleared within a minute of the writes stopping.
- **An editor's leaked password works for good,** as NOTES.md implies. A new `EDITOR_PASSWORD` is
  ignored, and a new `EDITOR_NAME` leaves the old editor in place. Their sets and extras can't be undone.
- **A token ends 30 days after logging in,** however often it's used. Only the log says so.

### Also tried, with nothing wrong

- Five kinds of clock change that skip or repeat midnight, and misspelled zones. A server that's
  stopped or killed before its very first midnight.
- Data from the first release, and from before extras. Both old builds refuse today's data and leave
  its extras and lists alone.
- Files that can't be written at midnight and then can, a failed sync at each of eight points, and
  SIGTERM during a full night. Each swap and bonus came once.
- A full night of lists with 100,000 bonuses due, and one with 50,000 stale offers to lapse. Reads
  during a full night took 10 ms or so.
- 590 collectors at once opening packets, reading albums and saving lists, with 500 sets of 50.
- The odds and serials of 50,010 drawn copies, and whether one draw foretells the next ten.
- Paging through 50,000 offers, and a leaderboard of 1,672 that's nearly all ties.
- A key that's reused or shared by two collectors, a logout and then a kill, and joining with a `role`
  or with the editor's name, before and after the editor is added.
