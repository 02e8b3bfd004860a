// Compares statements with a slow model, which follows each word and counts out each coin. The
// model calls none of the library's functions.
import ./coins { Payment, Rounding, Share }
import ./conversion { Conversion, Statement }
import ./editions { Fate, Listing, NewId, OldId, Passage, PassageId, PassageMap, Recut }
import ./policy { Percent, Policy, Rentals }
import ./purchases { Purchase, PurchaseId, ReaderId, Tenure }
import ./refunds { Refund }
import ./sample { day }
import ./sales { Receipt, Sale }
import ./standings { Kept, Outcome, Quote, Standing }

// There are few of everything, so that passages and purchases often share an episode, and rentals
// end before the recut, at it and after it.
type Three = first | second | third
type Few = Int where 0 <= it <= 12
type Day = u8 where it <= 4

const recut_day: Day = 2

data DrawnPassage { extra_words: Few, from: Three, to: Three? }
data DrawnListing { price: Few, rental_price: Few?, added_words: Few }
data DrawnPurchase { is_anns: Bool, passage: u8, ends: Day?, paid: Few, promotional: Few }

data DrawnSale {
  is_anns: Bool,
  episode: u8,
  ends: Day?,
  paid: Few,
  promotional: Few,
  list_price: Few?,
}

// A new episode that would be empty is left out.
fn map_from(drawn_passages: [DrawnPassage], drawn_listings: [DrawnListing; 3]) -> PassageMap {
  var map = PassageMap { passages: [], episodes: [] }
  for at, drawn in drawn_passages {
    fate: Fate = if drawn.to is some(to) { :moved_to(NewId(to.name)) } else { :withdrawn }
    map.passages.push(Passage {
      id: PassageId("{at}"),
      words: 1 + drawn.extra_words,
      from: OldId(drawn.from.name),
      fate,
    })
  }

  for at, episode in Three.all {
    drawn = drawn_listings[at]
    if drawn.added_words == 0 and not drawn_passages.any(passage => passage.to == episode) {
      continue
    }

    map.episodes.push(Listing {
      id: NewId(episode.name),
      price: drawn.price,
      rental_price: drawn.rental_price,
      added_words: drawn.added_words,
    })
  }

  map
}

fn purchases_from(drawn_purchases: [DrawnPurchase], map: PassageMap) -> List<Purchase> {
  var purchases = List<Purchase>()
  if map.passages.is_empty() { return purchases }
  for at, drawn in drawn_purchases {
    purchases.push(Purchase {
      id: PurchaseId("{at}"),
      reader: if drawn.is_anns { "ann" } else { "bo" },
      episode: map.passages[Int(drawn.passage) % map.passages.size].from,
      tenure: if drawn.ends is some(end) { :rented_until(day(end)) } else { :owned },
      spent: Payment { paid: drawn.paid, promotional: drawn.promotional },
    })
  }

  purchases
}

fn sales_from(drawn_sales: [DrawnSale], map: PassageMap) -> List<Sale> {
  var sales = List<Sale>()
  if map.episodes.is_empty() { return sales }
  for at, drawn in drawn_sales {
    sales.push(Sale {
      id: PurchaseId("s{at}"),
      reader: if drawn.is_anns { "ann" } else { "bo" },
      new_episode: map.episodes[Int(drawn.episode) % map.episodes.size].id,
      tenure: if drawn.ends is some(end) { :rented_until(day(end)) } else { :owned },
      spent: Payment { paid: drawn.paid, promotional: drawn.promotional },
      list_price: drawn.list_price,
    })
  }

  sales
}

// An item for each word, which is the passage that it's in.
fn words_of(passages: [Passage]) -> List<Passage> {
  passages.flat_map(passage => List.filled(passage.words, passage))
}

fn model_share(coins: Int, part: Int, whole: Int, rounding: Rounding) -> Int {
  var counted = 0
  while (counted + 1) * whole <= coins * part { counted += 1 }
  if rounding is :up and counted * whole != coins * part { counted + 1 } else { counted }
}

fn model_tenure(passage: Passage, purchases: [Purchase], policy: Policy) -> Tenure? {
  tenures =
    purchases.filter(purchase => purchase.episode == passage.from).map(purchase => purchase.tenure)
  if tenures.has(:owned) { return :owned }
  last_end =
    try tenures.filter_map(tenure => if tenure is :rented_until(end) { end } else { none }).max()
  if last_end <= policy.effective_at { return none }
  if policy.rentals is :upgrade { :owned } else { :rented_until(last_end) }
}

fn model_accepts(sale: Sale, map: PassageMap, policy: Policy) -> Bool {
  :rented_until(end) = sale.tenure else return true
  end > policy.effective_at
    and (sale.list_price is not none
      or map.episodes.any(
        listing => listing.id == sale.new_episode and listing.rental_price is not none
      ))
}

fn model_standing(
  listing: Listing,
  map: PassageMap,
  purchases: [Purchase],
  sales: [Sale],
  policy: Policy,
) -> Standing {
  passages = map.passages.filter(passage => passage.fate == :moved_to(listing.id))
  words = words_of(passages).size + listing.added_words
  owned_words =
    words_of(passages).count(word => model_tenure(word, purchases, policy) is some(:owned))
  sold = sales.filter(sale => sale.new_episode == listing.id).map(sale => sale.tenure)
  quote = Quote {
    price: model_share(listing.price, words - owned_words, words, :down),
    rental_price: listing.rental_price.map(
      listed => model_share(listed, words - owned_words, words, :down)
    ),
    kept: passages.filter_map(passage => Kept {
      passage: passage.id,
      tenure: try model_tenure(passage, purchases, policy),
    }),
    rented_until: sold
      .filter_map(tenure => if tenure is :rented_until(end) { end } else { none })
      .max(),
  }

  is_granted = model_share(100, owned_words, words, :down) >= policy.grant_at_percent
  outcome: Outcome = if is_granted {
    :granted
  } else if sold.has(:owned) {
    :bought
  } else {
    :quoted(quote)
  }

  Standing { episode: listing.id, words, owned_words, outcome }
}

fn model_can_read(
  passage: Passage,
  moment: Moment,
  map: PassageMap,
  purchases: [Purchase],
  sales: [Sale],
  policy: Policy,
) -> Bool {
  listing =
    map.episodes.first_where(listed => passage.fate == :moved_to(listed.id)) else return false
  if model_standing(listing, map, purchases, sales, policy).outcome is :granted { return true }
  var tenures = sales.filter(sale => sale.new_episode == listing.id).map(sale => sale.tenure)
  if model_tenure(passage, purchases, policy) is some(held) { tenures.push(held) }
  tenures.any(tenure => match tenure {
    :owned => true
    :rented_until(end) => moment < end
  })
}

// A brief statement leaves out what's quoted with no owned words, unless the reader has a rental
// that would then be locked.
fn model_is_left_out(
  standing: Standing,
  map: PassageMap,
  purchases: [Purchase],
  sales: [Sale],
  policy: Policy,
) -> Bool {
  is_rented = sales.any(sale => sale.new_episode == standing.episode and sale.tenure is not :owned)
    or map.passages.any(
      passage => passage.fate == :moved_to(standing.episode)
        and model_tenure(passage, purchases, policy) is some(:rented_until(_))
    )
  standing.outcome is :quoted(_) and standing.owned_words == 0 and not is_rented
}

fn old_words(episode: OldId, map: PassageMap) -> List<Passage> {
  words_of(map.passages.filter(passage => passage.from == episode))
}

fn model_refunds(purchases: [Purchase], map: PassageMap, policy: Policy) -> List<Refund> {
  // Each coin is cut into so many crumbs that every exact share is a whole number of them.
  var crumbs = 1
  for episode in Three.all { crumbs *= max(1, old_words(OldId(episode.name), map).size) }

  var refunds = List<Refund>(), paid_crumbs = 0, promotional_crumbs = 0
  for purchase in purchases {
    if purchase.tenure is :rented_until(end) and end <= policy.effective_at { continue }
    words = old_words(purchase.episode, map)
    gone = words.count(word => word.fate is :withdrawn)
    if gone == 0 { continue }

    paid_crumbs += purchase.spent.paid * crumbs * gone / words.size
    promotional_crumbs += purchase.spent.promotional * crumbs * gone / words.size
    coins = Payment {
      paid: model_share(paid_crumbs, 1, crumbs, policy.refund_rounding)
        - refunds.sum(refund => refund.coins.paid),
      promotional: model_share(promotional_crumbs, 1, crumbs, policy.refund_rounding)
        - refunds.sum(refund => refund.coins.promotional),
    }

    refunds.push(Refund {
      purchase: purchase.id,
      withdrawn: Share { part: gone, whole: words.size },
      coins,
    })
  }

  refunds
}

// Whether a rental ends no later than an earlier one, or than the reader's hold on each word.
fn model_adds_nothing(
  sale: Sale,
  earlier: [Sale],
  listing: Listing,
  map: PassageMap,
  purchases: [Purchase],
  policy: Policy,
) -> Bool {
  :rented_until(end) = sale.tenure else return false
  was_rented = earlier.any(
    other => other.new_episode == listing.id and other.tenure is :rented_until(last) and last >= end
  )

  words = words_of(map.passages.filter(passage => passage.fate == :moved_to(listing.id)))
  open_words = words.count(word => match model_tenure(word, purchases, policy) {
    some(:owned) => true
    some(:rented_until(last)) => last >= end
    none => false
  })

  was_rented or open_words == words.size + listing.added_words
}

fn model_receipts(
  sales: [Sale],
  map: PassageMap,
  purchases: [Purchase],
  policy: Policy,
) -> List<Receipt> {
  var receipts = List<Receipt>()
  for at, sale in sales {
    listing =
      map.episodes.first_where(listed => listed.id == sale.new_episode) else panic("unlisted")
    was_bought =
      sales[..at].any(earlier => earlier.new_episode == listing.id and earlier.tenure is :owned)
    as_sold = Listing {
      ..listing,
      price: sale.list_price else listing.price,
      rental_price: sale.list_price else listing.rental_price,
    }

    var due = 0
    if not was_bought
        and not model_adds_nothing(sale, sales[..at], listing, map, purchases, policy)
        and model_standing(as_sold, map, purchases, [], policy).outcome is :quoted(quote) {
      due = if sale.tenure is :owned {
        quote.price
      } else {
        quote.rental_price else panic("not for rent")
      }
    }

    var left = sale.spent
    for _ in 0..due {
      if left.paid > 0 { left.paid -= 1 } else if left.promotional > 0 { left.promotional -= 1 }
    }

    receipts.push(Receipt { sale: sale.id, due, overpaid: left })
  }

  receipts
}

fn compare_with_model(map: PassageMap, purchases: [Purchase], sales: [Sale], policy: Policy) {
  // Sales and purchases take turns, though the model doesn't know which came first.
  var conversion = Conversion(Recut(map), policy)
  for at in 0..max(purchases.size, sales.size) {
    if sales.get(at) is some(sale) {
      if model_accepts(sale, map, policy) {
        conversion.record_sale(sale)
      } else {
        expect conversion.record_sale(sale) fails :rental_ends_too_early | :no_rental_price(_)
      }
    }

    if purchases.get(at) is some(purchase) { conversion.record(purchase) }
  }

  for reader in [ReaderId("ann"), ReaderId("bo")] {
    own = purchases.filter(purchase => purchase.reader == reader)
    sold = sales.filter(sale => sale.reader == reader and model_accepts(sale, map, policy))
    statement = conversion.statement(reader)
    expect statement == Statement {
      reader,
      episodes: map.episodes.map(listing => model_standing(listing, map, own, sold, policy)),
      refunds: model_refunds(own, map, policy),
      sales: if sold.is_empty() { none } else { model_receipts(sold, map, own, policy) },
    }

    brief = conversion.brief_statement(reader)
    expect brief == Statement {
      ..statement,
      episodes: statement.episodes.filter(
        standing => not model_is_left_out(standing, map, own, sold, policy)
      ),
    }

    for moment in [day(1), day(2), day(3) - 1us, day(3), day(4) - 1us, day(4), day(255)] {
      readable =
        map.passages.filter(passage => model_can_read(passage, moment, map, own, sold, policy))
      expect map.passages.filter(passage => statement.can_read(passage, moment)) == readable
      expect map.passages.filter(passage => brief.can_read(passage, moment)) == readable
    }
  }
}

test "statements agree with the model" (
  drawn_passages: List<DrawnPassage>,
  drawn_listings: [DrawnListing; 3],
  drawn_purchases: List<DrawnPurchase>,
  drawn_sales: List<DrawnSale>,
  grant_at_percent: Percent,
  rentals: Rentals,
  refund_rounding: Rounding,
) {
  map = map_from(drawn_passages, drawn_listings)
  purchases = purchases_from(drawn_purchases, map)
  policy = Policy { effective_at: day(recut_day), grant_at_percent, rentals, refund_rounding }
  compare_with_model(map, purchases, [], policy)
  compare_with_model(map, purchases, sales_from(drawn_sales, map), policy)
}

// Generated readers seldom own one part of an episode and rent another, so try every such mix.
test "every mix of buying and renting a merged episode agrees with the model" {
  map = map_from(
    [
      DrawnPassage { extra_words: 4, from: :first, to: :first },
      DrawnPassage { extra_words: 2, from: :second, to: :first },
      DrawnPassage { extra_words: 1, from: :third, to: :first },
      DrawnPassage { extra_words: 1, from: :third, to: none },
    ],
    [DrawnListing { price: 7, rental_price: 4, added_words: 0 }; 3],
  )

  // The last purchase may be of any old episode, so one may go unbought or be bought twice.
  drawn_purchases = [u8(0), 1, each(u8(0), 1, 2)].map(passage => DrawnPurchase {
    is_anns: true,
    passage,
    ends: each(none, recut_day, 3, 4),
    paid: 3,
    promotional: 1,
  })

  policy = Policy {
    effective_at: day(recut_day),
    grant_at_percent: each(50, 51, 100),
    rentals: each(Rentals.all),
  }

  rentals_of_it = [Day(3), 4].map(ends => DrawnSale {
    is_anns: true,
    episode: 0,
    ends,
    paid: 3,
    promotional: 1,
    list_price: none,
  })

  purchases = purchases_from(drawn_purchases, map)
  compare_with_model(map, purchases, [], policy)
  compare_with_model(map, purchases, sales_from(rentals_of_it, map), policy)
}

test "every run of three sales of a merged episode agrees with the model" {
  map = map_from(
    [
      DrawnPassage { extra_words: 4, from: :first, to: :first },
      DrawnPassage { extra_words: 2, from: :second, to: :first },
    ],
    [DrawnListing { price: 7, rental_price: 4, added_words: 0 }; 3],
  )

  drawn_purchase = DrawnPurchase {
    is_anns: true,
    passage: 0,
    ends: each(none, recut_day, 3),
    paid: 3,
    promotional: 1,
  }

  list_price: Few? = each(none, 11)
  drawn_sales = [Few(1), 3, 9].map(paid => DrawnSale {
    is_anns: true,
    episode: 0,
    ends: each(none, 3, 4),
    paid,
    promotional: 2,
    list_price,
  })

  policy = Policy {
    effective_at: day(recut_day),
    grant_at_percent: each(50, 100),
    rentals: each(Rentals.all),
  }

  compare_with_model(
    map,
    purchases_from([drawn_purchase], map),
    sales_from(drawn_sales, map),
    policy,
  )
}
