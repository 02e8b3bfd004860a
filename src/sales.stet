// Sales of the new edition, what they unlock, and what was due for them.

import json { Json }
import ./coins { Coins, Payment, overpayment }
import ./editions { NewId, Recut }
import ./purchases { PurchaseId, ReaderId, Tenure }
import ./standings { Outcome, Standing }

must only panic explicitly

// A reader bought or rented one episode of the new edition. Sales and purchases share their ids.
pub data Sale is Json {
  id: PurchaseId,
  reader: ReaderId,
  new_episode: NewId,
  tenure: Tenure,
  spent: Payment,
}

// `overpaid` is all that the store should give back of a sale, including any that it already has.
pub data Receipt { sale: PurchaseId, due: Coins, overpaid: Payment }

// Whether the map has the sale's episode, with a price for its tenure.
pub spec fn is_offered(sale: Sale, recut: Recut) -> Bool {
  recut.positions.get(sale.new_episode) is some(at)
    and (sale.tenure is :owned or recut.map.episodes[at].rental_price is not none)
}

// Applies one reader's sales to their standings, which are in the map's order. Each sale is
// charged by the standing that the earlier ones left.
pub fn apply_sales(edit standings: List<Standing>, sales: [Sale], recut: Recut) -> List<Receipt> {
  var receipts = List<Receipt>()
  for sale in sales {
    edit outcome = standings[recut.positions[sale.new_episode]].outcome
    due = due_for(outcome, sale.tenure)
    receipts.push(Receipt { sale: sale.id, due, overpaid: overpayment(sale.spent, due) })
    unlock(edit outcome, sale.tenure)
  }

  receipts
}

fn due_for(outcome: Outcome, tenure: Tenure) -> Coins {
  match (outcome, tenure) {
    (:granted | :bought, _) => 0
    (:quoted(quote), :owned) => quote.price
    (:quoted(quote), :rented_until(_)) =>
      quote.rental_price else panic("only offered rentals are recorded")
  }
}

// The policy isn't asked, since it never upgrades these rentals.
fn unlock(edit outcome: Outcome, tenure: Tenure) {
  if edit outcome is :quoted(quote) {
    match tenure {
      :owned => outcome = :bought
      :rented_until(end) => quote.rented_until = max(end, quote.rented_until else end)
    }
  }
}
