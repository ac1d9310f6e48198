// The parts that several replies share.
import json { Json }
import time { Date }
import ./state { CopyId, Rarity, State, StickerCopy, Swap }

// One numbered copy, as it looks in the hand.
pub data Card is Json { sticker: Text, serial: Int, name: Text, rarity: Rarity, set: Text }

pub fn card(state: State, id: CopyId) -> Card {
  (set, sticker) = state.sticker(id.sticker)
  Card { sticker: id.sticker, serial: id.serial, name: sticker.name, rarity: sticker.rarity, set }
}

pub data OfferView is Json { wishes: List<Text>, last_night: Date, paste_on_arrival: Bool }

pub fn offer(held: StickerCopy) -> OfferView? {
  :offered(terms) = held.place else return none
  OfferView {
    wishes: terms.wishes.map(wish => Text(wish)),
    last_night: terms.last_night,
    paste_on_arrival: terms.paste_on_arrival,
  }
}

// On that night, `from` gave a copy to `to`, and got another from the next collector in the circle.
pub data SwapView is Json { night: Date, circle: Text, from: Text, to: Text, gave: Card, got: Card }

pub fn swap(state: State, moved: CopyId, record: Swap) -> SwapView {
  SwapView {
    night: record.night,
    circle: record.circle,
    from: state.collector(record.from).name,
    to: state.collector(record.to).name,
    gave: card(state, moved),
    got: card(state, record.in_return),
  }
}
