// Sales of the new edition.

import json { Json }
import ./coins { Payment }
import ./editions { NewId, Recut }
import ./purchases { PurchaseId, ReaderId, Tenure }

must only panic explicitly

// A reader bought or rented one episode of the new edition. Sales and purchases share their ids.
pub data Sale is Json {
  id: PurchaseId,
  reader: ReaderId,
  new_episode: NewId,
  tenure: Tenure,
  spent: Payment,
}

// Whether the map has the sale's episode, with a price for its tenure.
pub spec fn is_offered(sale: Sale, recut: Recut) -> Bool {
  recut.positions.get(sale.new_episode) is some(at)
    and (sale.tenure is :owned or recut.map.episodes[at].rental_price is not none)
}
