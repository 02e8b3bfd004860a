// Sales of the new edition, what they unlock, and what was due for them.

import json { Json }
import ./coins { Coins, Payment, Share, is_lowered, overpayment, price_to_complete }
import ./editions { NewId, Recut }
import ./purchases { Holdings, PurchaseId, ReaderId, Tenure }
import ./standings { Outcome, Quote, Standing, tenure_of_whole }

must only panic explicitly

// A reader bought or rented one episode of the new edition. Sales and purchases share their ids.
// `list_price` is the episode's price when it was sold or, for a rental, its rental price.
// Without one, what's due follows the map's prices, even once they've changed.
pub data Sale is Json {
  id: PurchaseId,
  reader: ReaderId,
  new_episode: NewId,
  tenure: Tenure,
  spent: Payment,
  list_price: Coins? = none,
}

// `overpaid` is all that the store should give back of a sale, including any that it already has.
pub data Receipt { sale: PurchaseId, due: Coins, overpaid: Payment }

// Whether the map has the sale's episode, and either it or the sale has a price for its tenure.
pub spec fn is_offered(sale: Sale, recut: Recut) -> Bool {
  recut.positions.get(sale.new_episode) is some(at)
    and (sale.tenure is :owned
      or sale.list_price is not none
      or recut.map.episodes[at].rental_price is not none)
}

// Whether one of these sales bought a new episode.
pub spec fn buys(sales: [Sale], episode: NewId) -> Bool {
  any sale in sales { sale.new_episode == episode and sale.tenure is :owned }
}

// Whether one of these sales is a rental of a new episode that hasn't ended at that moment.
pub spec fn is_renting(sales: [Sale], episode: NewId, moment: Moment) -> Bool {
  any sale in sales {
    sale.new_episode == episode and sale.tenure is :rented_until(end) and moment < end
  }
}

// Whether this is the latest end among these sales' rentals of an episode, or none if there are
// none.
pub spec fn is_latest_end(latest: Moment?, sales: [Sale], episode: NewId) -> Bool {
  (every sale in sales {
    if sale.new_episode == episode and sale.tenure is :rented_until(end) {
      latest is some(last) and end <= last
    }
  })
    and if latest is some(last) {
      any sale in sales {
        sale.new_episode == episode and sale.tenure == :rented_until(last)
      }
    } else {
      true
    }
}

// Whether these sales take a reader to `standing` from the one that their purchases earned.
pub spec fn follows_sales(standing: Standing, earned: Standing, sales: [Sale]) -> Bool {
  standing.episode == earned.episode
    and standing.words == earned.words
    and standing.owned_words == earned.owned_words
    and match earned.outcome {
      :granted | :bought => standing.outcome == earned.outcome
      :quoted(_) if buys(sales, earned.episode) => standing.outcome is :bought
      :quoted(first) => standing.outcome is :quoted(quote)
        and quote.price == first.price
        and quote.rental_price == first.rental_price
        and quote.kept == first.kept
        and is_latest_end(quote.rented_until, sales, earned.episode)
    }
}

// Whether a sale is a rental that ends no later than an earlier one of its episode, or than `held`,
// which is how long the reader's purchases open all of it.
spec fn adds_nothing(sale: Sale, earlier: [Sale], held: Tenure?) -> Bool {
  sale.tenure is :rented_until(end)
    and ((held is some(tenure) and tenure.lasts_until(end)) or any other in earlier {
      other.new_episode == sale.new_episode
        and other.tenure is :rented_until(other_end)
        and end <= other_end
    })
}

// Whether this is the receipt for a sale, given the earlier ones and what the purchases earned.
pub spec fn is_receipt_for(
  receipt: Receipt,
  sale: Sale,
  earlier: [Sale],
  earned: Standing,
  held: Tenure?,
) -> Bool {
  receipt.sale == sale.id
    and receipt.overpaid == overpayment(sale.spent, receipt.due)
    and if earned.outcome is :quoted(quote)
        and not buys(earlier, sale.new_episode)
        and not adds_nothing(sale, earlier, held) {
          if sale.list_price is some(listed) {
            is_lowered(receipt.due, listed, earned.owned_words, earned.words)
          } else if sale.tenure is :owned {
            quote.price == receipt.due
          } else {
            quote.rental_price == receipt.due
          }
        } else {
          receipt.due == 0
        }
}

// Applies one reader's sales to their standings, which are in the map's order. Each sale is
// charged by the standing that the earlier ones left.
pub fn apply_sales(
  edit standings: List<Standing>,
  sales: [Sale],
  recut: Recut,
  holdings: Holdings,
) -> List<Receipt> {
  proved require standings.size == recut.map.episodes.size
  proved require every sale in sales { is_offered(sale, recut) }
  proved require every at, standing in standings {
    standing.episode == recut.map.episodes[at].id
      and standing.owned_words <= standing.words
      and if standing.outcome is :quoted(quote) {
        quote.rented_until is none
          and (quote.rental_price is none) == (recut.map.episodes[at].rental_price is none)
      } else {
        true
      }
  }

  spec earned = old standings

  claim standings.size == earned.size
  claim every at, standing in standings { follows_sales(standing, earned[at], sales) }
  claim result.size == sales.size
  claim every at, sale in sales {
    spec position = recut.positions[sale.new_episode]
    spec held = tenure_of_whole(recut.episodes[position], holdings)
    is_receipt_for(result[at], sale, sales[..at], earned[position], held)
  }

  // An episode's passages are gone through once, however many sales it has.
  var whole_tenures = Map<Size, Tenure?>()
  var receipts = List<Receipt>()
  for done, sale in sales {
    invariant standings.size == earned.size and receipts.size == done
    invariant every at, standing in standings { follows_sales(standing, earned[at], sales[..done]) }
    invariant every at in 0..done {
      spec position = recut.positions[sales[at].new_episode]
      spec held = tenure_of_whole(recut.episodes[position], holdings)
      is_receipt_for(receipts[at], sales[at], sales[..at], earned[position], held)
    }

    invariant every position, held in whole_tenures {
      position < recut.episodes.size and held == tenure_of_whole(recut.episodes[position], holdings)
    }

    position = recut.positions[sale.new_episode]
    held = whole_tenures.get_or_insert_by(
      position,
      () => tenure_of_whole(recut.episodes[position], holdings),
    )
    edit standing = standings[position]
    due = due_for(sale, standing, held)
    receipts.push(Receipt { sale: sale.id, due, overpaid: overpayment(sale.spent, due) })
    unlock(edit standing.outcome, sale.tenure)
  }

  receipts
}

fn due_for(sale: Sale, standing: Standing, held: Tenure?) -> Coins {
  proved require standing.owned_words <= standing.words
  proved require sale.tenure is :owned
    or sale.list_price is not none
    or standing.outcome is not :quoted(Quote { rental_price: none, .. })

  :quoted(quote) = standing.outcome else return 0
  if sale.tenure is :rented_until(end) and is_open_until(end, quote, held) { return 0 }
  if sale.list_price is some(listed) {
    return price_to_complete(listed, Share { part: standing.owned_words, whole: standing.words })
  }

  match sale.tenure {
    :owned => quote.price
    :rented_until(_) => quote.rental_price else never
  }
}

// Whether an earlier rental or the reader's purchases already open the whole episode until then.
fn is_open_until(end: Moment, quote: Quote, held: Tenure?) -> Bool {
  (quote.rented_until is some(latest) and end <= latest)
    or (held is some(tenure) and tenure.lasts_until(end))
}

// The policy isn't asked, since it never upgrades these rentals.
fn unlock(edit outcome: Outcome, tenure: Tenure) {
  if edit outcome is :quoted(quote) {
    match tenure {
      :owned => outcome = :bought
      :rented_until(end) => quote.rented_until = max(end, quote.rented_until else end)
    }
  }
}
