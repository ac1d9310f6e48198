# The Midnight Sticker Swap

This is an HTTP service for a collecting game. An editor publishes sets of stickers, and each set is a
page in everyone's album. Collectors open a packet of five numbered copies a day, and paste them into
their albums to finish pages, which earn points. Any copy that isn't pasted is a spare, which its
collector can offer with a ranked list of wishes. They can also keep a want list, for which their
doubles are offered every night.

The service's main job is the exchange, which it holds each midnight. That follows everyone's best
available wish until the wishes form a loop, and swaps around each loop (top trading cycles). So it
finds trades that no two collectors could have arranged alone.

It makes three promises, and [each is proved](#what-is-proved-and-what-is-only-tested). Nobody gives up a
sticker without receiving one that they asked for. A pasted sticker never moves. The exchange leaves the
number of copies of every sticker as it was.

## A first swap

You need `stet`, `jq` and `curl` 7.82 or later. Paste these blocks into one shell, at the project's top.
The first builds the server, and starts a new game in the background with Edna as its editor.

    stet build
    GAME=$(mktemp -d) API=http://127.0.0.1:8080
    DATA=$GAME EDITOR_NAME=edna EDITOR_PASSWORD='a long password' tmp/main 2> "$GAME.log" &
    curl -s --retry 10 --retry-connrefused $API/healthz

Edna logs in, and Ann and Bob join. Each gets a token, which `as` sends with a request.

    token() { curl -s "$API/$1" --json "{\"name\": \"$2\", \"password\": \"a long password\"}" | jq -r .token; }
    EDNA=$(token login edna) ANN=$(token join ann) BOB=$(token join bob)
    as() { curl -s -H "Authorization: Bearer $1" -X "$2" "$API$3" "${@:4}" | jq .; }

A packet is drawn from the sets that are in print. To leave nothing to luck, only owls are in print when
Ann opens hers, and only wrens when Bob opens his.

    as $EDNA POST /sets --json '{"id": "owls", "title": "Owls", "bonus": 100,
      "stickers": [{"id": "owl", "name": "Barn Owl", "rarity": "common"}]}'
    as $ANN POST /packet
    as $EDNA PATCH /sets/owls --json '{"in_print": false}'
    as $EDNA POST /sets --json '{"id": "wrens", "title": "Wrens", "bonus": 100,
      "stickers": [{"id": "wren", "name": "Wren", "rarity": "common"}]}'
    as $BOB POST /packet

Ann pastes her first owl, which finishes that page. She offers her second for a wren, and Bob offers a
wren for an owl.

    as $ANN POST /copies/owl/1/paste
    as $ANN PUT /copies/owl/2/offer --json '{"wishes": ["wren"]}'
    as $BOB PUT /copies/wren/1/offer --json '{"wishes": ["owl"]}'

Leave the server running until midnight, and then ask for Ann's morning.

    as $ANN GET /morning

She has Bob's wren, and her page's bonus. Your dates, the circle's id and the spacing will differ.

    {
      "date": "2027-01-09",
      "swaps": [{
        "night": "2027-01-09", "circle": "06648d8cffe5b8a82136277da379ce2f", "from": "ann", "to": "bob",
        "gave": {"sticker": "owl", "serial": 2, "name": "Barn Owl", "rarity": "common", "set": "owls"},
        "got": {"sticker": "wren", "serial": 1, "name": "Wren", "rarity": "common", "set": "wrens"}
      }],
      "bonuses": [{"set": "owls", "points": 100}],
      "opened_packet": false,
      "earlier": null
    }

The examples of extras and want lists below carry on with this game, and `kill %%` stops its server.

## Running a real game

    EDITOR_NAME=edna EDITOR_PASSWORD='a long password' TZ=Europe/London tmp/main

The server listens on 127.0.0.1:8080 and saves in data/, unless `HOST`, `PORT` or `DATA` say otherwise.
`TZ` chooses whose midnight it is, and all collectors share that one. The two editor settings add an
editor, if that name is new.

**To remove an editor,** restart with `REMOVE_EDITOR=edna`. Before any request is served, Edna becomes
an ordinary collector for good, for her old tokens too, and all that she has or made stays. The name is
matched as at login, and wins over `EDITOR_NAME`. It may be the last editor's. An ordinary collector's
name changes nothing, and an unknown one stops the server from starting.

## Routes

All but `/join`, `/login` and `/healthz` need a token. A refusal is `{"error": CODE, "message": …}`.
A list is `{"items": […], "next": …}`, and takes `?limit=` (up to 200) and `?from=NEXT`.

**An `Idempotency-Key` header is ignored,** so a request that's sent again is answered as it would be
without one. No repeat can open a second packet, or paste, publish or award anything twice.

| Route | What it does |
|-|-|
| `POST /join`, `/login`, `/logout` | Accounts |
| `GET /sets`, `/sets/:id` | The sets and their stickers |
| `POST /sets` | An editor publishes a set. A rarity is `common`, `uncommon`, `rare` or `legendary` |
| `PATCH /sets/:id` | An editor sends `{"in_print": false}` to keep it out of packets, or `true` |
| `PUT /sets/:id/extras/:sticker` | An editor makes a sticker an extra, which its page doesn't need |
| `POST /packet` | Opens today's packet (201), or shows it again (200) |
| `GET /spares` | Your copies that aren't pasted, with any hand offer of each |
| `GET /album`, `/album/:set` | Your pages, with their gaps and bonuses |
| `POST /copies/:sticker/:serial/paste` | Pastes a spare, for good |
| `PUT /copies/:sticker/:serial/offer` | Offers a spare for one of `wishes`, best first. With `"paste_on_arrival": true`, what it wins goes straight into your album |
| `DELETE /copies/:sticker/:serial/offer` | Withdraws the offer |
| `GET /offers` | Everyone's hand offers, or with `?sticker=` those of one sticker |
| `PUT`, `GET`, `DELETE /wants` | Replaces, shows or removes your want list, which nobody else can see |
| `GET /morning` | Last night's swaps and bonuses for you, or with `?date=2027-03-02` that morning's. `earlier` is the previous morning that had news |
| `GET /copies/:sticker/:serial` | Who found a copy, who has it, and its travels |
| `GET /circles/:id` | The swaps around one circle |
| `GET /leaderboard` | Collectors by points |

## Extras

An extra is a sticker that its page doesn't need. Here Edna publishes a set, and makes its kakapo one.

    as $EDNA POST /sets --json '{"id": "night-birds", "title": "Birds of the Night", "bonus": 100,
      "stickers": [{"id": "nightjar", "name": "Nightjar", "rarity": "rare"},
                   {"id": "kakapo", "name": "Kakapo", "rarity": "legendary"}]}'
    as $EDNA PUT /sets/night-birds/extras/kakapo

The kakapo is then an extra for everyone and for good, and the reply is the set. Asking again changes
nothing. A sticker that isn't in that set is a 404, and a page's last needed one is a 409
`last_needed`. Sets and album pages show their `extras`, in the set's order.

A page is finished when all of its stickers but the extras are pasted, and its `missing` leaves them
out. **So making an extra finishes every page that lacked only that sticker,** and those bonuses are
paid at the next midnight, even to collectors who have stopped playing. Otherwise an extra is like any
other sticker. It keeps its slot, its rarity and its odds, and a spare of it `fills_a_gap`. A want
list's `set:ID` and `missing` include it, so a list can take an extra in place of the sticker that its
page needs.

## Want lists

A want list trades a collector's doubles without an offer for each. Here Ann saves hers.

    as $ANN PUT /wants --json '{"wishes": ["kakapo", "set:night-birds"], "keep": ["nightjar"],
      "trade_down": false, "paste_on_arrival": true}'

Only `wishes` is required, and they go best first. `set:ID` stands for that set's stickers, rarest
first and then in the set's order, and a sticker that comes twice counts at its first place. They
must name 1 to 200 different stickers, and those that you have are passed over. `keep` has up to 200
sticker ids. An unknown sticker or set is a 400 `unknown_sticker`.

The reply has those four fields, `last_night`, the listed stickers that you're `missing`, and the
`doubles` that the coming midnight would offer as things stand. Each midnight decides afresh:

- Copies that you're offering by hand are set aside. If two or more of a sticker remain, counting a
  pasted one, the highest-numbered unpasted one is a double, unless its sticker is in `keep`.
- A double goes only for a missing sticker that's at least as rare, unless `trade_down` is true. With
  no such sticker, it isn't offered.
- Doubles fill what your hand offers leave of your 30 places, rarest first and then by sticker id.
  They aren't shown as offers, and never cause a hand offer to be refused.
- **If the exchange would pass 50,000 offers,** every hand offer stays, and the lists take turns: each
  list's first double goes in, then each one's second, and so on until it's full. Within a turn, they
  go by sticker id and then by serial. The rest wait, which `doubles` doesn't foresee.
- Each double wishes for the first 20 missing stickers that it may go for and that are on offer that
  night. Among offers of one sticker, hand offers go first, and then doubles, lowest serial first.

`last_night` is 30 days after you last saved the list or opened a new packet. After the midnight that
begins that date, the list rests, and offers nothing until you do either again. So by day on that date,
`doubles` is already empty.

## What is proved and what is only tested

`stet prove --thorough` checks the proofs, and `stet test --thorough --scripts` runs the tests.

### The three promises

These are proved of every route and job, and are also checked as each change is made.

1. **Nobody gives up a sticker without receiving one that they asked for.** For each copy that a
   collector gives up, they receive one that its hand offer or their want list asked for, and never a
   sticker that they already have. It's also proved that the exchange never has them give up two copies
   for one. That an offer or a list is saved with the wishes that were sent is only tested.
2. **Stickers that are pasted into an album never move.** A pasted copy never changes at all.
3. **The exchange leaves the number of copies of every sticker exactly as it was.** The same numbered
   copies exist after it as before. No copy is ever destroyed, and a new one only comes from a packet
   that its owner is opening.

### What else is proved

These are the other rules in src/rules.stet, which are proved and checked in the same way.

- **Swaps**
  - No collector can change another's copy. The server only swaps a copy that's offered, by hand or by
    a list.
  - A hand offer is never filled after its last night, and never lapses before it.
  - What an offer or a list wins is pasted if it asked for that, and otherwise arrives as a spare with
    no hand offer.
  - Each move of a copy gets a record, each record has the giver, receiver and night of a real move,
    and none ever changes. Nor do a copy's finder and date.
- **Want lists**
  - A list never takes its collector's last copy of a sticker, whatever their hand offers do that night.
  - A list gives up only doubles, as defined above: never one that's in `keep`, and none after its last
    night. Unless `trade_down` is true, what it gets is at least as rare.
  - Only its collector changes a list.
- **Packets**
  - A collector has at most one packet for each date. It's opened on that date, and never changes.
- **Bonuses**
  - A page earns its set's bonus as soon as it's finished, whether by pasting or by a new extra. An
    unfinished page earns nothing.
  - A bonus is due at the next midnight, or at once if the exchange finished the page. It's never paid
    early, paid twice or taken back. A collector's points are the sum of their paid bonuses.
- **Sets**
  - Only an editor changes the sets. A published set can only go in or out of print, or have one of its
    stickers made an extra. An extra stays one for good.
  - Every page needs at least one sticker.

Three more things are proved of particular code.

- In the exchange that's saved, nobody receives two copies of one sticker.
- For the offers and wishes that it's given, the search for circles puts each offer in at most one
  circle, and misses no loop in which every offer would have got a better wish. A wish doesn't count if
  its collector won that sticker with another offer.
- The server's own code never makes an existing member an editor.

The compiler also keeps a collector's seed secret, since it would show their future packets. It lets
only src/draw.stet look inside one, and only src/packets.stet draw from it.

### Where the proofs stop

- They take the library's store on trust, and are about changes, so they say nothing of rows that
  were saved before a rule was added.
- They trust the login to say who's calling, and whether that's an editor. Logging in is only tested.
- They show that a change keeps the rules if it finishes, and not that it runs or finishes. A panic,
  a time limit, a full disk or too little memory holds up the whole night, which is then tried again.
- Dates and midnights are by the server's clock and zone. NOTES.md says what happens if those change.
- The rules and the code share src/days.stet, the lookup of a sticker's set, and the weights that put
  rarities in order. Those are only tested.
- Two rules are only checked at run time, each by a unique index. An album has at most one copy of each
  sticker, and a sticker is in only one set.
- test/sample.stet and src/exact_copies.tests load sample data by `skip_proof`, which the server may not
  use.

### What is only tested

- **Requests**
  - A request does what its sender asked. The proofs start from what's saved, so they don't cover an
    offer's or a list's wishes and last night, spelling out `set:ID`, or withdrawing either. Nor do they
    show that a set has just the extras that an editor asked for.
  - Valid requests are accepted, and the replies show what they should. That includes showing travels
    and offers oldest first, which src/days.tests tries with the clock set wrong.
  - Repeating a write stores nothing more, whatever its `Idempotency-Key`.
- **The exchange**
  - The exchange is held at midnight, old offers do lapse, and a bonus that's due is paid.
  - The search is given every standing offer, oldest first and with its wishes in order, and every
    circle is saved. src/season.tests plays five fortnights through the API, and compares each night's
    swaps with the textbook method. It checks the albums, points and travels too.
  - Crashes, races and disk faults neither lose a packet, a swap or a bonus nor repeat one.
  - A night is saved on its first try while others play, and their writes are each made once.
    test/busy_night.stet sends every kind, and a crowd of 900. The compiler lets only src/writes.stet
    add a route that saves, and that makes it wait.
- **Want lists**
  - Only its collector can see a list.
  - A list offers every double that it should, within the 30 places and the 50,000, with the right 20
    wishes and in the right order. src/nights.tests compares drawn nights with a plain model.
- **Packets and extras**
  - A packet gives five new copies, numbered in order, and is drawn from its collector's seed and the
    sets in print, with the right odds.
  - An extra is drawn, traded and pasted like any other sticker, and making one changes no copy, offer
    or list. The drawn nights and two of the fortnights have extras. The proved rules about copies and
    lists hold for extras too.
- **Editors**
  - `REMOVE_EDITOR` takes an editor's role from their password and tokens, and `EDITOR_NAME` doesn't
    give it back. src/editors.tests tries drawn restarts.

## At its limits

A night is meant to fit in 60 seconds, though nothing stops it then. While the exchange runs, reads are
answered, and writes wait and are then answered as usual. That includes joins and logins. If over 128
are waiting, the rest get a 503 after 30 seconds, and change nothing. In a flood of thousands at once,
that 503 may come straight away. A night that kept a write waiting for two minutes would be thrown
away, and tried again.

These run the built server through a night of 50,000 offers. They were measured in January 2027, on
4 cores that had other work too.

| Script | The night | The exchange took |
|-|-|-|
| test/largest.stet | Each offer has 20 wishes | 6 to 9 seconds and 400 MB |
| slow/full_pages.sh | Each swap finishes a page of 50 stickers | 10 to 16 seconds and about 810 MB, with 2.5 million copies stored |
| test/full_lists.stet | 1,700 lists of 200 wishes each have 30 doubles | 10 to 17 seconds and 410 MB |
| slow/full_lists.sh | The same, but each collector has 170 of their wishes | 18 to 21 seconds and about 460 MB |
| slow/veterans.sh | 12,000 lists of ten sets, whose collectors each have a year of packets | 13 to 20 seconds and 5.5 GB, with 22 million copies stored |

The second also kills the server as soon as the exchange is over. All 50,000 bonuses were paid within about
10 seconds of the restart. It takes over two minutes, so the gate runs the same night with pages of
two, as test/finished_pages.stet.

The slowest night that's been tried took 30 to 37 seconds. Each collector's hand offers won 30
stickers for one page, which still had a gap at its end.

Every list that isn't resting is read each night, even if its doubles then wait, and nothing limits
their number. **Plan on at most 12,000 lists of collectors with a year of packets,** which is the most
that's been measured. 2,000 of them took 5 seconds and 1.2 GB, so each thousand adds nearly a second
and 450 MB. Both grow as collections do.

Making an extra looks at every collector's page and awards the finished ones in one change. Other
writes wait for that just as they do for the exchange. In test/new_extra.stet, it finishes 100,000 pages
of six stickers in about 2 seconds. In slow/new_extra.sh, it finishes 50,000 pages of 50 in about 5,
380,000 of 26 in about 20, and 400,000 of 50 in about 35.

The exchange can't use the last quarter of the server's memory, which is the machine's or
`STET_MEMORY`. So the first night above fails in 512 MB and runs in 640 MB, and needs more as copies
pile up. With a crowd of large writes waiting, it has been run in 1 GB.
