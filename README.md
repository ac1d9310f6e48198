# The Midnight Sticker Swap

An HTTP service for a collecting game. An editor publishes sets of stickers. Collectors open a packet
of five a day, paste them into an album, and offer their spares with a ranked list of wishes. At
midnight the exchange follows everyone's best available wish until the wishes form a loop, and swaps
around each loop (top trading cycles). Finished pages earn points.

## Running it

    stet build
    EDITOR_NAME=edna EDITOR_PASSWORD='a long password' TZ=Europe/London tmp/main

It listens on 127.0.0.1:8080 and saves in data/, unless `HOST`, `PORT` or `DATA` say otherwise. `TZ`
chooses whose midnight it is. The two editor settings add an editor, if that name is new.

Publish a set, join, and open a packet. Logging in and joining each return a `token`, which goes in
`$EDNA` and `$ANN` here.

    curl 127.0.0.1:8080/login --json '{"name": "edna", "password": "a long password"}'
    curl 127.0.0.1:8080/sets -H "Authorization: Bearer $EDNA" --json '{
      "id": "night-birds", "title": "Birds of the Night", "bonus": 100, "stickers": [
        {"id": "owl", "name": "Barn Owl", "rarity": "common"},
        {"id": "nightjar", "name": "Nightjar", "rarity": "rare"},
        {"id": "kakapo", "name": "Kakapo", "rarity": "legendary"}]}'

    curl 127.0.0.1:8080/join --json '{"name": "ann", "password": "another password"}'
    curl 127.0.0.1:8080/packet -H "Authorization: Bearer $ANN" -X POST

Ann most likely has two owls and no kakapo. She pastes one owl, offers the other, and looks in the
morning.

    curl 127.0.0.1:8080/copies/owl/1/paste -H "Authorization: Bearer $ANN" -X POST
    curl 127.0.0.1:8080/copies/owl/2/offer -H "Authorization: Bearer $ANN" -X PUT --json '{"wishes": ["kakapo"]}'
    curl 127.0.0.1:8080/morning -H "Authorization: Bearer $ANN"

## Routes

All but `/join`, `/login` and `/healthz` need a token. A refusal is `{"error": CODE, "message": …}`.
A list is `{"items": […], "next": …}`, and takes `?limit=` (up to 200) and `?from=NEXT`.

| Route | What it does |
|-|-|
| `POST /join`, `/login`, `/logout` | Accounts |
| `GET /sets`, `/sets/:id` | The sets and their stickers |
| `POST /sets` | An editor publishes a set. A rarity is `common`, `uncommon`, `rare` or `legendary` |
| `PATCH /sets/:id` | An editor sends `{"in_print": false}` to keep it out of packets, or `true` |
| `POST /packet` | Opens today's packet (201), or shows it again (200) |
| `GET /spares` | Your copies that aren't pasted, with any offer of each |
| `GET /album`, `/album/:set` | Your pages, with their gaps and bonuses |
| `POST /copies/:sticker/:serial/paste` | Pastes a spare, for good |
| `PUT /copies/:sticker/:serial/offer` | Offers a spare for one of `wishes`, best first. With `"paste_on_arrival": true`, what it wins goes straight into your album |
| `DELETE /copies/:sticker/:serial/offer` | Withdraws the offer |
| `GET /offers` | Everyone's offers, or with `?sticker=` those of one sticker |
| `GET /morning` | Last night's swaps and bonuses for you, or with `?date=2027-03-02` that morning's. `earlier` is the previous morning that had news |
| `GET /copies/:sticker/:serial` | Who found a copy, who has it, and its travels |
| `GET /circles/:id` | The swaps around one circle |
| `GET /leaderboard` | Collectors by points |

## How far it's checked

**Proved** of every route and job, taking the library's store on trust:

- A pasted copy never moves or changes.
- No copy is ever destroyed, and a new one only comes from a packet that its owner is opening. The
  same numbered copies exist after the exchange as before it.
- No collector can change another's copy, and the server's own jobs can only change one that's on offer.
- A collector has at most one packet for each date, and it never changes once it's opened. Working
  out today's date is only tested.
- A bonus is never taken back or paid again, and a collector's points are the sum of those paid to them.
- A swap's record never changes, and a published set only goes in or out of print.

It's also proved that the search for circles puts each offer in at most one, where it gets a sticker
from the wishes that the search was given. That it finds any circles is only tested.

**Checked on every change,** which is refused whole if it breaks one of these:

- For each copy that a collector gives up, they receive a different one that its offer asked for.
- A page has at most one bonus, which it gets only when it's full, and is what its set names.
- Only an editor changes the sets, and an album has at most one copy of each sticker.

**Only tested:** that each offer gets its best available wish (against the textbook method, and a
check that no group could all have done better), that nobody receives a sticker that they have, the
odds in a packet, the timing of midnight, what the replies show, and that crashes, races and disk
faults neither lose a packet, a swap or a bonus nor repeat one.

test/largest.stet runs the built server at its limits. A night on which 50,000 offers are all swapped
took about 3 seconds and under 400 MB. Other writes wait while the exchange runs.
