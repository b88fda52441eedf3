// How the shelf is laid out in the browser's storage. Each cave has a key of its own, because a
// browser has no lock there, and of two tabs that write one key together, one loses its change.
import json { Json }
import ./shelf { Entry, Shelf }

pub const card_prefix = "cave/"
pub const old_list_key = "caves"

// What's under a cave's key. A deleted cave leaves a card with no entry, which keeps its id taken.
pub data Card { place: Int, entry: Entry? }
pub Card is Json { is_saved = true }

// Earlier versions of the page kept all the caves in one list. None is added to it now, but those
// that are there stay, since moving them would take room that a full storage hasn't got.
// Nothing here uses `next_id`. It's carried through a change to the list because it's part of what
// people have stored, and the page that wrote it can't read the list without it.
pub data OldList { entries: Map<Int, Entry>, next_id: Int }
pub OldList is Json

pub type Filing { old_list: OldList, cards: Map<Int, Card> }

// `texts` is what's stored, by key. A card that can't be read spoils no other, and isn't written
// over.
pub fn Filing.new(old_list: OldList, texts: Map<Text, Text>) -> Filing {
  var cards = Map<Int, Card>()
  for key, text in texts {
    id = key.strip_prefix(card_prefix)?.to_int() else continue
    cards[id] = json.try_decode<Card>(text) else Card { place: 0, entry: none }
  }

  Filing { old_list, cards }
}

// Caves that were added at the same moment have the same place, and go by their ids.
pub fn Filing.shelf(self) -> Shelf {
  var shelf = Shelf()
  for id, entry in @old_list.entries { shelf.restore(id, copy entry) }
  for (id, card) in @cards
      .map((id, card) => (id, card))
      .sorted_by(((id, card)) => (card.place, id)) {
    shelf.restore(id, card.entry)
  }

  shelf
}

// The one key to write, and its text, so that a cave has this entry, or is deleted if that's none.
pub fn Filing.write_for(self, id: Int, entry: Entry?) -> (Text, Text) {
  if @old_list.entries.has(id) {
    var list = copy @old_list
    if entry is some(changed) {
      list.entries[id] = changed
    } else {
      list.entries.retain((other, _) => other != id)
    }

    return (old_list_key, json.encode(list))
  }

  place = @cards.get(id)?.place else (@cards.map((_, card) => card.place).max() else 0) + 1
  ("{card_prefix}{id}", json.encode(Card { place, entry }))
}
