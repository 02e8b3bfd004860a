// The files in example/, which most tests start from.
//
//   old episode  | 1               | 2      | 3                 |
//   passage      | storm  | wreck  | island | dream     | sail  |
//   words        | 600    | 400    | 1000   | 250       | 750   |
//   new episode  | A      | B               | withdrawn | C     |
//
// A costs 6 coins, B 14 and C 8, and C also has 50 words of new text. The recut is on February 1,
// 2027, and grants an episode at 90%. Ann bought old episodes 1 and 3, so she's granted A and C,
// and owns 400 of B's 1,400 words. Bo rents old episode 2 until February 3.
import json
import time
import ./editions { Listing, PassageMap }
import ./policy { Policy }
import ./purchases { Purchase, Tenure }

pub const map_json: Str = embed "../example/map.json"
pub const policy_json: Str = embed "../example/policy.json"
pub const purchases_json: Str = embed "../example/purchases.jsonl"
pub const sales_json: Str = embed "../example/sales.jsonl"
pub const statements_json: Str = embed "../example/statements.jsonl"

// The command's inputs, in the order that it reads them, each with a name for its file.
pub const inputs: [(Str, [u8])] = [
  ("map", map_json),
  ("policy", policy_json),
  ("purchases", purchases_json),
  ("sales", sales_json),
]

pub fn map() -> PassageMap { json.decode<PassageMap>(map_json) }
pub fn policy() -> Policy { json.decode<Policy>(policy_json) }

pub fn purchases() -> List<Purchase> {
  purchases_json.lines().map(line => json.decode<Purchase>(line))
}

// The map, with each of these listings in place of the one that has its id.
pub fn map_with(listings: [Listing]) -> PassageMap {
  var changed = map()
  for listing in listings {
    at = changed.episodes.find_where(listed => listed.id == listing.id) else panic("not listed")
    changed.episodes[at] = listing
  }

  changed
}

pub fn map_with_rentals() -> PassageMap {
  map_with([
    Listing { id: "B", price: 14, rental_price: 7 },
    Listing { id: "C", price: 8, rental_price: 4, added_words: 50 },
  ])
}

// Midnight in UTC on that day of February 2027.
pub fn february(day: u8) -> Moment {
  time.parse("2027-02-{day.zero_pad(2)}T00:00:00Z") else panic("February has no day {day}")
}

// A rental that ends on that day of February.
pub fn until(day: u8) -> Tenure { :rented_until(february(day)) }
