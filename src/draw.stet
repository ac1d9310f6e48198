// What's in a packet. That depends only on the collector's seed, the date and the stickers in
// print.
import random
import time { Date }
import server/store
import ./state { packet_size, Sticker }

// Whoever knew a seed could see into future packets. The field is private, so no reply can have it.
pub type Seed { bits: u64 }
pub Seed is store.Row

pub fn Seed.new(bits: u64) -> Seed { Seed { bits } }

// Returns the ids of the packet's stickers. Each is drawn by itself, so a packet may have doubles.
pub fn packet(seed: Seed, date: Date, in_print: [Sticker]) -> List<Text> {
  require not in_print.is_empty()

  var rng = random.stream(seed.bits, date.day_number())
  total = in_print.sum(sticker => sticker.rarity.weight)
  List.filled_by(packet_size, _ => holder_of(rng.below(total), in_print))
}

// Each sticker holds as many tickets as its weight, in the order of the list.
fn holder_of(ticket: Int, stickers: [Sticker]) -> Text {
  var left = ticket
  for sticker in stickers {
    if left < sticker.rarity.weight { return sticker.id }
    left -= sticker.rarity.weight
  }

  panic("the ticket is below the total weight")
}
