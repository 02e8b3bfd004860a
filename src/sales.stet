// Sales of the new edition, and what they unlock.

import json { Json }
import ./coins { Payment }
import ./editions { NewId, Recut }
import ./purchases { PurchaseId, ReaderId, Tenure }
import ./standings { Outcome, Standing }

must only panic explicitly

// A reader bought or rented one episode of the new edition. Sales and purchases share their ids.
pub data Sale is Json {
  id: PurchaseId,
  reader: ReaderId,
  new_episode: NewId,
  tenure: Tenure,
  spent: Payment,
}

// Whether the map has the sale's episode, with a price for its tenure.
pub spec fn is_offered(sale: Sale, recut: Recut) -> Bool {
  recut.positions.get(sale.new_episode) is some(at)
    and (sale.tenure is :owned or recut.map.episodes[at].rental_price is not none)
}

// Applies one reader's sales to their standings, which are in the map's order.
pub fn apply_sales(edit standings: List<Standing>, sales: [Sale], recut: Recut) {
  for sale in sales {
    edit outcome = standings[recut.positions[sale.new_episode]].outcome
    unlock(edit outcome, sale.tenure)
  }
}

// The policy isn't asked, since it never upgrades these rentals.
fn unlock(edit outcome: Outcome, tenure: Tenure) {
  if edit outcome is :quoted(quote) {
    match tenure {
      :owned => outcome = :bought
      :rented_until(end) => quote.rented_until = max(end, quote.rented_until else end)
    }
  }
}
