// The stored data. Rows are kept in memory, and each change is synced to a log on disk before its
// response is sent. rules.stet has what every change has to follow.
part rules

import time { Date }
import server/saved_state { Tx }
import server/store
import ./days
import ./draw { Seed }

// A member's role. An editor may also define sets.
pub const collector_role = 0
pub const editor_role = 1

// ## Sets

const slug_bytes = ascii_set("abcdefghijklmnopqrstuvwxyz0123456789-")

// The id that an editor gives to a set or a sticker, such as "barn-owl".
pub type Slug = Text
  where 1 <= it.size <= 32 and it.bytes.all(byte => slug_bytes.has(byte)),
    "must be 1 to 32 lower-case letters, digits or hyphens"

pub type Title = Text where not it.is_blank() and it.size <= 120, "must be 1 to 120 bytes of text"
pub type Bonus = Int where 0 <= it <= 1_000_000

// Each draw picks a sticker in proportion to its weight.
pub table Rarity | weight: Int {
  common         | 20
  uncommon       | 8
  rare           | 3
  legendary      | 1
}

pub data Sticker { id: Slug, name: Title, rarity: Rarity }
pub type Stickers = List<Sticker> where 1 <= it.size <= 50, "must have 1 to 50 stickers"

// A set fills one page of an album. Packets only draw from the sets that are in print.
pub data StickerSet {
  title: Title,
  bonus: Bonus,
  stickers: Stickers,
  in_print: Bool = true,
  extras: List<Slug> = [],  // the stickers that its page doesn't need, in the order they were made
}

pub fn StickerSet.needs(self, sticker: Str) -> Bool { not @extras.any(extra => extra == sticker) }

pub fn StickerSet.extras_in_order(self) -> List<Slug> {
  @stickers.map(sticker => sticker.id).filter(id => not @needs(id))
}

pub data SetIndexes { sticker: store.Index<Text> }

pub SetIndexes is store.Indexes<Text, StickerSet> {
  fn add_keys(edit self, _id: Text, set: StickerSet) {
    // This lets a proof tell that the set which is found for a sticker is the only one that has it.
    claim every id: Text {
      @sticker.has(id)
        == ((old @sticker).has(id) or any sticker in set.stickers { sticker.id == id })
    }

    for sticker in set.stickers { @sticker.add_unique(sticker.id) }
  }
}

// ## Collectors and their copies

// A collector's id is their member id.
pub data Collector { name: Text, seed: Seed, points: Size = 0 }

pub data CollectorIndexes { standing: store.Index<Int> }

pub CollectorIndexes is store.Indexes<Text, Collector> {
  fn add_keys(edit self, _id: Text, collector: Collector) { @standing.add(-collector.points) }
}

// The copies of each sticker are numbered from 1, in the order that they were found.
pub data CopyId { sticker: Text, serial: Int }
pub CopyId is Ordered

// The stickers that would do in return for a spare, best first.
pub type Wishes = List<Slug> where 1 <= it.size <= max_wishes, "must have 1 to 20 stickers"
pub const max_wishes = 20

pub data Offer {
  id: Text,  // Later offers have greater ids.
  wishes: Wishes,
  last_night: Date,                // the date of the last exchange that it takes part in
  paste_on_arrival: Bool = false,  // whether what's received goes straight into the album
}

// A copy that isn't pasted is a spare.
pub type Place = loose | offered(Offer) | pasted

// `owner` and `finder` are collectors' ids.
pub data StickerCopy { owner: Text, finder: Text, found_on: Date, place: Place = :loose }

pub data CopyIndexes {
  sticker: store.Index<Text>,
  holder: store.Index<(Text, Text)>,  // by owner and sticker
  spare_of: store.Index<Text>,        // by owner
  slot: store.Index<(Text, Text)>,    // the pasted copies, by owner and sticker
  offered_by: store.Index<Text>,
  market: store.Index<(Text, Text)>,  // the offered copies, by sticker and offer id
}

pub CopyIndexes is store.Indexes<CopyId, StickerCopy> {
  fn add_keys(edit self, id: CopyId, held: StickerCopy) {
    @sticker.add(id.sticker)
    @holder.add((held.owner, id.sticker))
    match held.place {
      :loose => @spare_of.add(held.owner)
      :offered(offer) => {
        @spare_of.add(held.owner)
        @offered_by.add(held.owner)
        @market.add((id.sticker, offer.id))
      }
      :pasted => @slot.add_unique((held.owner, id.sticker))
    }
  }
}

pub const packet_size = 5

pub type Packet = List<CopyId> where it.size == packet_size

// ## Want lists

// Different stickers, best first.
pub type Ranking = List<Slug> where 1 <= it.size <= 200
pub type Kept = List<Text> where it.size <= 200, "must have at most 200 stickers"

// The stickers that a collector's doubles are offered for, every midnight up to `last_night`.
pub data WantList {
  // The wishes as they were sent, with spaces between. There can be thousands, if they repeat.
  written: Text,
  stickers: Ranking,  // those wishes, spelled out
  keep: Kept = [],
  trade_down: Bool = false,
  paste_on_arrival: Bool = false,
  last_night: Date,
}

// ## Swaps

// One copy's move in a circle. `from` gave it to `to`, and got `in_return` from the next position.
// Later circles have greater ids, even if the clock has been set back.
pub data Swap { night: Date, circle: Text, position: Size, from: Text, to: Text, in_return: CopyId }

// The copy that moved, and the clock's time. That can go back, so it doesn't put swaps in order.
pub type SwapId = (CopyId, Moment)

pub data SwapIndexes {
  circle: store.Index<(Text, Int)>,
  giver: store.Index<(Text, Date)>,
  travels: store.Index<(CopyId, Text)>,  // by copy and circle, which is oldest first
  in_return: store.Index<SwapId>,
}

pub SwapIndexes is store.Indexes<SwapId, Swap> {
  fn add_keys(edit self, id: SwapId, swap: Swap) {
    @circle.add((swap.circle, swap.position))
    @giver.add((swap.from, swap.night))
    @travels.add((id.0, swap.circle))

    // One copy can't be what was received in return for two.
    @in_return.add_unique((swap.in_return, id.1))
  }
}

// ## Page bonuses

// The bonus for a finished page. `due` is the midnight that begins `night`, or none once it's paid.
pub data Award { winner: Text, points: Bonus, night: Date, due: Moment? }

pub fn Award.is_paid(self) -> Bool { @due is none }

// The winner and the set, so that a page can't be awarded twice.
pub type AwardId = (Text, Text)

pub data AwardIndexes { due: store.Due }

pub AwardIndexes is store.Indexes<AwardId, Award> {
  fn add_keys(edit self, _id: AwardId, award: Award) { @due.add(award.due) }
}

// ## The state

pub type State {
  pub sets: store.Table<Text, StickerSet, store.InMemory, SetIndexes> = store.Table(),
  pub collectors: store.Table<Text, Collector, store.InMemory, CollectorIndexes> = store.Table(),
  pub copies: store.Table<CopyId, StickerCopy, store.InMemory, CopyIndexes> = store.Table(),
  pub packets: store.Table<(Text, Date), Packet> = store.Table(),  // by collector and day
  pub swaps: store.Table<SwapId, Swap, store.InMemory, SwapIndexes> = store.Table(),
  pub awards: store.Table<AwardId, Award, store.InMemory, AwardIndexes> = store.Table(),
  pub wants: store.Table<Text, WantList> = store.Table(),  // by collector
}

pub State is store.Tables

pub const database = saved_state.Database<State>.new()

pub fn State.collector(self, id: Str) -> Collector {
  @collectors.get(id) else panic("every member is a collector, and none is removed")
}

// Returns the set that a published sticker is in, with its id.
pub fn State.set_of(self, sticker: Str) -> (Text, StickerSet) {
  @sets.find(it => it.sticker, sticker) else panic("a published set is never removed")
}

// Returns a published sticker, with the id of its set.
pub fn State.sticker(self, id: Str) -> (Text, Sticker) {
  (set_id, set) = @set_of(id)
  (set_id, set.stickers.first_where(sticker => sticker.id == id) else panic("the index is right"))
}

// This is for the rules. The code that they check has its own lookup, in doubles.stet.
fn State.rarity(self, sticker: Str) -> Rarity {
  claim every rarity: Rarity { @has_rarity(sticker, rarity) == (rarity == result) }

  @sticker(sticker).1.rarity
}

// A published set gives the sticker this rarity.
pub spec fn State.has_rarity(self, sticker: Str, rarity: Rarity) -> Bool {
  any set_id: Text {
    @sets.row(set_id) is some(set)
      and set.stickers.first_where(each => each.id == sticker)?.rarity == rarity
  }
}

pub fn State.is_published(self, sticker: Str) -> Bool {
  @sets.count_by(it => it.sticker, sticker) > 0
}

pub fn State.copies_printed(self, sticker: Str) -> Int {
  @copies.count_by(it => it.sticker, sticker)
}

pub fn State.pasted_copy(self, collector: Str, sticker: Str) -> CopyId? {
  @copies.find(it => it.slot, (collector, sticker))?.0
}

pub fn State.has_pasted(self, collector: Str, sticker: Str) -> Bool {
  claim result == @is_in_album(collector, sticker)

  @copies.count_by(it => it.slot, (collector, sticker)) > 0
}

pub spec fn State.is_in_album(self, collector: Str, sticker: Str) -> Bool {
  any id: CopyId {
    id.sticker == sticker
      and @copies.row(id) is some(held)
      and held.owner == collector
      and held.place is :pasted
  }
}

// Returns whether the collector has a copy of the sticker, pasted or spare.
pub fn State.has_sticker(self, collector: Str, sticker: Str) -> Bool {
  claim result == @owns(collector, sticker)

  @copies.count_by(it => it.holder, (collector, sticker)) > 0
}

pub spec fn State.owns(self, collector: Str, sticker: Str) -> Bool {
  any id: CopyId {
    id.sticker == sticker and @copies.row(id) is some(held) and held.owner == collector
  }
}

// Sets aside the collector's copies of a sticker that are offered by hand. If two or more remain,
// this returns the highest-numbered one that isn't pasted.
pub fn State.double_of(self, collector: Str, sticker: Str) -> CopyId? {
  claim every id: CopyId {
    (result == id) == (id.sticker == sticker and @is_double(collector, id))
  }

  // There may be hundreds, so this reads as few rows as it can.
  ids = @copies_of(collector, sticker)
  highest = try ids.last_where(id => @copies.get(id)?.place is some(:loose))
  has_another = ids.any(id => id != highest and @copies.get(id)?.place is some(:loose | :pasted))
  if has_another { highest } else { none }
}

// Returns the collector's copies of a sticker, lowest serial first.
fn State.copies_of(self, collector: Str, sticker: Str) -> List<CopyId> {
  claim every id in result {
    id.sticker == sticker and @place_of(collector, id) is not none
  }

  claim every id: CopyId {
    if id.sticker == sticker and @place_of(collector, id) is not none { result.has(id) }
  }

  claim every j in 0..result.size {
    every i in 0..j { result[i].serial <= result[j].serial }
  }

  @copies.all_with_key(it => it.holder, (collector, sticker)).keys().sorted_by(id => id.serial)
}

pub spec fn State.is_double(self, collector: Str, id: CopyId) -> Bool {
  @place_of(collector, id) is some(:loose)
    and (any other: CopyId {
      other != id
        and other.sticker == id.sticker
        and @place_of(collector, other) is some(:loose | :pasted)
    })
    and every other: CopyId {
      if other.sticker == id.sticker and @place_of(collector, other) is some(:loose) {
        other.serial <= id.serial
      }
    }
}

// This is none unless the copy is the collector's.
pub spec fn State.place_of(self, collector: Str, id: CopyId) -> Place? {
  held = try @copies.row(id)
  if held.owner == collector { held.place } else { none }
}
