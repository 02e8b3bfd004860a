// A small serial that the tests share.
//
//   old episode  | 1               | 2      | 3                 | 4         |
//   passage      | storm  | wreck  | island | dream     | sail  | song      |
//   words        | 600    | 400    | 1000   | 250       | 750   | 500       |
//   new episode  | A      | B               | withdrawn | C     | withdrawn |
//
// C also has 250 words of new text, and D is all new.
import ./coins { Coins, Payment }
import ./editions { Fate, Length, Listing, OldId, Passage, PassageId, PassageMap }
import ./policy { Policy }
import ./purchases { Purchase, PurchaseId, Tenure }

pub fn passage(id: PassageId, words: Length, from: OldId, fate: Fate) -> Passage {
  Passage { id, words, from, fate }
}

pub fn serial() -> PassageMap {
  PassageMap {
    passages: [
      passage("storm", 600, "1", :moved_to("A")),
      passage("wreck", 400, "1", :moved_to("B")),
      passage("island", 1000, "2", :moved_to("B")),
      passage("dream", 250, "3", :withdrawn),
      passage("sail", 750, "3", :moved_to("C")),
      passage("song", 500, "4", :withdrawn),
    ],
    episodes: [
      Listing { id: "A", price: 6 },
      Listing { id: "B", price: 14 },
      Listing { id: "C", price: 10, added_words: 250 },
      Listing { id: "D", price: 9, added_words: 900 },
    ],
  }
}

pub fn day(number: u8) -> Moment { Moment.epoch() + 24h * number }

// The recut is on day 10.
pub fn plain_policy() -> Policy { Policy { effective_at: day(10) } }

// One of Ann's purchases.
pub fn purchase(
  id: PurchaseId,
  episode: OldId,
  tenure: Tenure,
  paid: Coins = 8,
  promotional: Coins = 4,
) -> Purchase {
  Purchase { id, reader: "ann", episode, tenure, spent: Payment { paid, promotional } }
}

const example_map: [u8] = embed "../example/map.json"

// The map in example/, which isn't the serial above, with rental prices of 7 for B and 4 for C.
pub fn map_with_rentals() -> List<u8> {
  example_map
    .replace(`"price": 14`, `"price": 14, "rental_price": 7`)
    .replace(`"price": 8`, `"price": 8, "rental_price": 4`)
}
