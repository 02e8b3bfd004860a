// Sales of the new edition, what they unlock, and what was due for them.

import json { Json }
import ./coins { Coins, Payment, Share, is_lowered, overpayment, price_to_complete }
import ./editions { Episode, Listing, NewId, Recut }
import ./purchases { Holdings, PurchaseId, ReaderId, Tenure }
import ./standings { Outcome, Quote, Standing, tenure_of_whole }

must only panic explicitly

// A reader bought or rented one episode of the new edition. Sales and purchases share their ids.
// `list_price` is the episode's price when it was sold or, for a rental, its rental price.
// Without one, what's due follows the map's prices, even once they've changed.
pub data Sale is Json {
  id: PurchaseId,
  reader: ReaderId,
  new_episode: NewId,
  tenure: Tenure,
  spent: Payment,
  list_price: Coins? = none,
}

// `overpaid` is all that the store should give back of a sale, including any that it already has.
pub data Receipt { sale: PurchaseId, due: Coins, overpaid: Payment }

// Applies one reader's sales to their standings, which are in the map's order. Each sale is
// charged by the standing that the earlier ones left.
pub fn apply_sales(
  edit standings: List<Standing>,
  sales: [Sale],
  recut: Recut,
  holdings: Holdings,
) -> List<Receipt> {
  proved require are_before_any_sale(standings, recut)
  proved require every sale in sales { is_offered(sale, recut) }

  spec earned = old standings

  claim all_follow_sales(standings, earned, sales)
  claim are_receipts_for(result, sales, earned, recut, holdings)

  var receipts = List<Receipt>(), whole_tenures = WholeTenures { recut, holdings }
  for done, sale in sales {
    invariant all_follow_sales(standings, earned, sales[..done])
    invariant are_receipts_for(receipts, sales[..done], earned, recut, holdings)

    position = recut.positions[sale.new_episode]
    edit standing = standings[position]
    due = due_for(sale, recut.map.episodes[position], standing, whole_tenures.get(position))
    receipts.push(Receipt { sale: sale.id, due, overpaid: overpayment(sale.spent, due) })
    unlock(edit standing.outcome, sale.tenure)
  }

  receipts
}

// `whole_by_purchases` is how long the reader's old purchases open the whole episode, if they do.
fn due_for(sale: Sale, listing: Listing, standing: Standing, whole_by_purchases: Tenure?) -> Coins {
  proved require standing.owned_words <= standing.words, has_a_price(sale, listing)

  :quoted(quote) = standing.outcome else return 0
  if sale.tenure is :rented_until(end) and is_open_until(end, quote, whole_by_purchases) {
    return 0
  }

  owned = Share { part: standing.owned_words, whole: standing.words }
  price_to_complete(list_price_of(sale, listing), owned)
}

// Whether an earlier rental or the reader's purchases already open the whole episode until then.
fn is_open_until(end: Moment, quote: Quote, whole_by_purchases: Tenure?) -> Bool {
  (quote.rented_until is some(latest) and end <= latest)
    or (whole_by_purchases is some(tenure) and tenure.lasts_until(end))
}

// The sale's own list price, or else the map's for its tenure.
fn list_price_of(sale: Sale, listing: Listing) -> Coins {
  proved require has_a_price(sale, listing)

  sale.list_price else match sale.tenure {
    :owned => listing.price
    :rented_until(_) => listing.rental_price else never
  }
}

// The policy isn't asked, since it never upgrades these rentals.
fn unlock(edit outcome: Outcome, tenure: Tenure) {
  if edit outcome is :quoted(quote) {
    match tenure {
      :owned => outcome = :bought
      :rented_until(end) => quote.rented_until = max(end, quote.rented_until else end)
    }
  }
}

// Remembers one reader's `tenure_of_whole` of each episode, so that its passages are gone through
// once, however many sales it has.
type WholeTenures { recut: read Recut, holdings: read Holdings, known: Map<Size, Tenure?> = Map() }
  claim every position, tenure in @known {
    position < @recut.episodes.size
      and tenure == tenure_of_whole(@recut.episodes[position], @holdings)
  }

fn WholeTenures.get(edit self, position: Size) -> Tenure? {
  proved require position < @recut.episodes.size

  claim result == tenure_of_whole(@recut.episodes[position], @holdings)

  @known.get_or_insert_by(position, () => tenure_of_whole(@recut.episodes[position], @holdings))
}

// The rest of this file is the terms that claims use. They restate the code above, and mustn't call
// it.

spec fn has_a_price(sale: Sale, listing: Listing) -> Bool {
  sale.tenure is :owned or sale.list_price is not none or listing.rental_price is not none
}

// Whether the map has the sale's episode, and either it or the sale has a price for its tenure.
pub spec fn is_offered(sale: Sale, recut: Recut) -> Bool {
  recut.positions.get(sale.new_episode) is some(at) and has_a_price(sale, recut.map.episodes[at])
}

// Whether there's a standing for each of the map's episodes, in its order, and none is rented yet.
spec fn are_before_any_sale(standings: [Standing], recut: Recut) -> Bool {
  standings.size == recut.map.episodes.size and every at, standing in standings {
    standing.episode == recut.map.episodes[at].id
      and standing.owned_words <= standing.words
      and standing.outcome is not :quoted(Quote { rented_until: some(_), .. })
  }
}

// Whether one of these sales bought a new episode.
pub spec fn buys(sales: [Sale], episode: NewId) -> Bool {
  any sale in sales { sale.new_episode == episode and sale.tenure is :owned }
}

// Whether one of these sales is a rental of a new episode that hasn't ended at that moment.
pub spec fn is_renting(sales: [Sale], episode: NewId, moment: Moment) -> Bool {
  any sale in sales {
    sale.new_episode == episode and sale.tenure is :rented_until(end) and moment < end
  }
}

// Whether this is the latest end among these sales' rentals of an episode, or none if there are
// none.
pub spec fn is_latest_end(latest: Moment?, sales: [Sale], episode: NewId) -> Bool {
  (every sale in sales {
    if sale.new_episode == episode and sale.tenure is :rented_until(end) {
      latest is some(last) and end <= last
    }
  })
    and if latest is some(last) {
      any sale in sales {
        sale.new_episode == episode and sale.tenure == :rented_until(last)
      }
    } else {
      true
    }
}

// Whether these sales take a reader to `standing` from the one that their purchases earned.
pub spec fn follows_sales(standing: Standing, earned: Standing, sales: [Sale]) -> Bool {
  standing.episode == earned.episode
    and standing.words == earned.words
    and standing.owned_words == earned.owned_words
    and match earned.outcome {
      :granted | :bought => standing.outcome == earned.outcome
      :quoted(_) if buys(sales, earned.episode) => standing.outcome is :bought
      :quoted(first) => standing.outcome is :quoted(quote)
        and quote.price == first.price
        and quote.rental_price == first.rental_price
        and quote.kept == first.kept
        and is_latest_end(quote.rented_until, sales, earned.episode)
    }
}

spec fn all_follow_sales(standings: [Standing], earned: [Standing], sales: [Sale]) -> Bool {
  standings.size == earned.size
    and every at, standing in standings { follows_sales(standing, earned[at], sales) }
}

// Whether a sale is a rental that ends no later than an earlier one of its episode, or than the
// reader's purchases open all of it.
spec fn adds_nothing(sale: Sale, earlier: [Sale], whole_by_purchases: Tenure?) -> Bool {
  sale.tenure is :rented_until(end)
    and ((whole_by_purchases is some(tenure) and tenure.lasts_until(end)) or any other in earlier {
      other.new_episode == sale.new_episode
        and other.tenure is :rented_until(other_end)
        and end <= other_end
    })
}

// Whether this is the receipt for a sale of `episode`, given the earlier sales and the standing
// that the purchases earned.
pub spec fn is_receipt_for(
  receipt: Receipt,
  sale: Sale,
  earlier: [Sale],
  episode: Episode,
  earned: Standing,
  holdings: Holdings,
) -> Bool {
  is_free = earned.outcome is not :quoted(_)
    or buys(earlier, sale.new_episode)
    or adds_nothing(sale, earlier, tenure_of_whole(episode, holdings))
  in_map: Coins? = if sale.tenure is :owned {
    episode.listing.price
  } else {
    episode.listing.rental_price
  }

  receipt.sale == sale.id
    and receipt.overpaid == overpayment(sale.spent, receipt.due)
    and if is_free {
      receipt.due == 0
    } else {
      (sale.list_price else in_map) is some(listed)
        and is_lowered(receipt.due, listed, earned.owned_words, earned.words)
    }
}

spec fn are_receipts_for(
  receipts: [Receipt],
  sales: [Sale],
  earned: [Standing],
  recut: Recut,
  holdings: Holdings,
) -> Bool {
  receipts.size == sales.size and earned.size == recut.episodes.size and every at, sale in sales {
    recut.positions.get(sale.new_episode) is some(position)
      and is_receipt_for(
        receipts[at],
        sale,
        sales[..at],
        recut.episodes[position],
        earned[position],
        holdings,
      )
  }
}
