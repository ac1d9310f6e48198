// The parts that several replies share.
import json { Json }
import ./state { CopyId, Rarity, State, StickerCopy }

// One numbered copy, as it looks in the hand.
pub data Card is Json { sticker: Text, serial: Int, name: Text, rarity: Rarity, set: Text }

pub fn card(state: State, id: CopyId) -> Card {
  (set, sticker) = state.sticker(id.sticker)
  Card { sticker: id.sticker, serial: id.serial, name: sticker.name, rarity: sticker.rarity, set }
}

pub data OfferView is Json { wishes: List<Text> }

pub fn offer(held: StickerCopy) -> OfferView? {
  :offered(terms) = held.place else return none
  OfferView { wishes: terms.wishes.map(wish => Text(wish)) }
}
