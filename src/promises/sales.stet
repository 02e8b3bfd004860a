// What a reader is promised of their sales in the new edition.

part of promises

// Each of a reader's sales is listed, in the order recorded, and nothing else is.
pub proof fn each_sale_is_listed(conversion: Conversion, reader: ReaderId) {
  spec sales = conversion.sales_of(reader)
  spec statement = conversion.statement(reader)

  claim (statement.sales is none) == sales.is_empty()
  claim receipts_of(statement).size == sales.size
  claim every at, sale in sales {
    receipts_of(statement)[at].sale == sale.id and sale.reader == reader
  }
}

// So nothing that was overpaid is given back twice, to one reader or to two.
pub proof fn no_sale_is_listed_twice(conversion: Conversion, reader: ReaderId, other: ReaderId) {
  claim every at, receipt in receipts_of(conversion.statement(reader)) {
    every other_at, others in receipts_of(conversion.statement(other)) {
      if receipt.sale == others.sale { reader == other and at == other_at }
    }
  }
}

// Whether the episode has no added text, and the reader owns or is still renting each passage of
// it.
spec fn holds_whole(
  conversion: Conversion,
  reader: ReaderId,
  listing: Listing,
  moment: Moment,
) -> Bool {
  purchases = conversion.purchases_of(reader)
  listing.added_words == 0 and every passage in conversion.recut.map.passages {
    if passage.fate == :moved_to(listing.id) {
      owns(purchases, conversion.policy, passage.from) or rents(purchases, passage.from, moment)
    }
  }
}

proof fn whole_tenure_follows_purchases(
  conversion: Conversion,
  reader: ReaderId,
  at: Size,
  end: Moment,
) {
  require at < conversion.recut.episodes.size, end > conversion.policy.effective_at

  spec episode = conversion.recut.episodes[at]
  spec purchases = conversion.purchases_of(reader)
  spec holdings = holdings_of(purchases, conversion.policy)

  claim (tenure_of_whole(episode, holdings) is some(whole) and whole.lasts_until(end))
    == holds_whole(conversion, reader, conversion.recut.map.episodes[at], last_moment_before(end))

  prove every old_id: OldId {
    (holdings.get(old_id) is some(tenure) and tenure.lasts_until(end))
      == (owns(purchases, conversion.policy, old_id)
        or rents(purchases, old_id, last_moment_before(end)))
  }
}

// Nothing is due for an episode that's granted or already bought, or for a rental whose last moment
// is covered by an earlier one or by the reader's purchases. Otherwise it's the price of the words
// that all of those purchases leave them lacking, by the sale's own list price if it has one, or
// else by the map's.
pub proof fn what_is_due(conversion: Conversion, reader: ReaderId, at: Size, listing: Listing) {
  spec sales = conversion.sales_of(reader)

  require at < sales.size
  require conversion.recut.map.episodes.has(listing), listing.id == sales[at].new_episode

  spec due = receipts_of(conversion.statement(reader))[at].due
  spec owned = owned_words(conversion, reader, listing)
  spec words = new_words(listing, conversion.recut.map.passages)
  spec is_covered = sales[at].tenure is :rented_until(end)
    and (is_renting(sales[..at], listing.id, last_moment_before(end))
      or holds_whole(conversion, reader, listing, last_moment_before(end)))

  claim if owns_enough(conversion, reader, listing) or buys(sales[..at], listing.id) or is_covered {
    due == 0
  } else if sales[at].list_price is some(listed) {
    is_lowered(due, listed, owned, words)
  } else if sales[at].tenure is :owned {
    is_lowered(due, listing.price, owned, words)
  } else {
    listing.rental_price is some(listed) and is_lowered(due, listed, owned, words)
  }

  grants_follow_the_policy(conversion, reader, conversion.recut.positions[listing.id])
  if sales[at].tenure is :rented_until(end) {
    whole_tenure_follows_purchases(conversion, reader, conversion.recut.positions[listing.id], end)
  }
}

// The store keeps what was due, or all that was spent if that's less, and takes paid coins first.
pub proof fn a_sale_costs_no_more_than_was_due(conversion: Conversion, reader: ReaderId, at: Size) {
  require at < conversion.sales_of(reader).size

  spec spent = conversion.sales_of(reader)[at].spent
  spec receipt = receipts_of(conversion.statement(reader))[at]
  spec paid = spent.paid - receipt.overpaid.paid
  spec promotional = spent.promotional - receipt.overpaid.promotional

  claim paid + promotional == min(receipt.due, spent.paid + spent.promotional)
  claim paid >= 0 and promotional >= 0
  claim paid == min(receipt.due, spent.paid)
}

// What's due doesn't depend on what anything cost, so promotional coins, wherever they were spent,
// never change the paid coins that a sale overpaid.
pub proof fn promotional_coins_change_no_paid_ones(
  first: Conversion,
  second: Conversion,
  reader: ReaderId,
  at: Size,
) {
  spec sales = first.sales_of(reader)
  spec others = second.sales_of(reader)

  require identical(first.recut, second.recut), first.policy == second.policy
  require spend_alike(first.purchases_of(reader), second.purchases_of(reader), :paid)
  require sales.size == others.size, at < sales.size
  require every index, sale in sales {
    sale.new_episode == others[index].new_episode
      and sale.tenure == others[index].tenure
      and sale.list_price == others[index].list_price
      and sale.spent.paid == others[index].spent.paid
  }

  claim receipts_of(first.statement(reader))[at].overpaid.paid
    == receipts_of(second.statement(reader))[at].overpaid.paid

  spec listing = first.recut.map.episodes[first.recut.positions[sales[at].new_episode]]
  prove every episode: OldId {
    owns(first.purchases_of(reader), first.policy, episode)
      == owns(second.purchases_of(reader), second.policy, episode)
  }

  prove buys(sales[..at], listing.id) == buys(others[..at], listing.id)
  what_is_due(first, reader, at, listing)
  what_is_due(second, reader, at, listing)
  prove owned_words(first, reader, listing) == owned_words(second, reader, listing)
  prove receipts_of(first.statement(reader))[at].due
    == receipts_of(second.statement(reader))[at].due

  // In both, the paid coins that are overpaid follow from what's due and the paid coins spent.
  a_sale_costs_no_more_than_was_due(first, reader, at)
  a_sale_costs_no_more_than_was_due(second, reader, at)
}

// Whether `after` is `before`, with any of its prices and rental prices changed, added or removed.
spec fn is_repriced(after: Recut, before: Recut) -> Bool {
  after.map.passages == before.map.passages
    and after.map.episodes.size == before.map.episodes.size
    and every at, listing in after.map.episodes {
      listing.id == before.map.episodes[at].id
        and listing.added_words == before.map.episodes[at].added_words
    }
}

// No change of prices alters what was due or overpaid on a sale that has a list price, even if the
// reader's other sales have none.
pub proof fn new_prices_leave_a_past_sale_alone(
  before: Conversion,
  after: Conversion,
  reader: ReaderId,
  at: Size,
) {
  spec sales = before.sales_of(reader)

  require is_repriced(after.recut, before.recut), after.policy == before.policy
  require after.purchases_of(reader) == before.purchases_of(reader), after.sales_of(reader) == sales
  require at < sales.size, sales[at].list_price is not none

  claim receipts_of(after.statement(reader))[at] == receipts_of(before.statement(reader))[at]

  spec position = before.recut.positions[sales[at].new_episode]
  spec listing = before.recut.map.episodes[position]
  spec repriced = after.recut.map.episodes[position]
  prove owned_words(after, reader, repriced) == owned_words(before, reader, listing)
  what_is_due(before, reader, at, listing)
  what_is_due(after, reader, at, repriced)

  // Both are due nothing, or the same list price lowered for the same words.
  spec words = new_words(listing, before.recut.map.passages)
  prove new_words(repriced, after.recut.map.passages) == words
  lowering_has_one_answer(sales[at].list_price else 0, owned_words(before, reader, listing), words)
  prove receipts_of(after.statement(reader))[at].due
    == receipts_of(before.statement(reader))[at].due
}

// Nor does a change of prices decide whether such a sale is accepted.
pub proof fn new_prices_get_no_past_sale_refused(
  before: Conversion,
  after: Conversion,
  sale: Sale,
) {
  require is_repriced(after.recut, before.recut), after.policy == before.policy
  require after.has_recorded(sale.id) == before.has_recorded(sale.id)
  require sale.list_price is not none

  claim accepts(after, sale) == accepts(before, sale)
}

fn accepts(take conversion: Conversion, sale: Sale) -> Bool {
  conversion.record_sale(sale) catch _ { return false }
  true
}

// Sales change nothing that comes from old purchases.
pub proof fn sales_leave_purchases_alone(
  first: Conversion,
  second: Conversion,
  reader: ReaderId,
  at: Size,
) {
  require identical(first.recut, second.recut), first.policy == second.policy
  require first.purchases_of(reader) == second.purchases_of(reader)

  claim first.statement(reader).refunds == second.statement(reader).refunds
  claim if at < first.recut.episodes.size {
    spec standing = first.statement(reader).episodes[at]
    spec other = second.statement(reader).episodes[at]
    standing.owned_words == other.owned_words
      and (standing.outcome is :granted) == (other.outcome is :granted)
      and if standing.outcome is :quoted(quote) and other.outcome is :quoted(other_quote) {
        quote.kept == other_quote.kept
          and quote.price == other_quote.price
          and quote.rental_price == other_quote.rental_price
      } else {
        true
      }
  }
}

// A reader never pays to rent an episode that her statement already let her read, whole, at the
// rental's last moment. Added text is in no passage, so only the episode's outcome can open it.
pub proof fn nothing_is_paid_to_rent_what_could_be_read(
  earlier: Conversion,
  later: Conversion,
  reader: ReaderId,
  at: Size,
  end: Moment,
) {
  require comes_after(later, earlier, reader)
  require earlier.sales_of(reader).size <= at < later.sales_of(reader).size

  spec sale = later.sales_of(reader)[at]
  spec position = earlier.recut.positions[sale.new_episode]
  spec listing = earlier.recut.map.episodes[position]
  spec statement = earlier.statement(reader)
  spec last_moment = last_moment_before(end)

  require sale.tenure == :rented_until(end)
  require every passage in earlier.recut.map.passages {
    if passage.fate == :moved_to(listing.id) { statement.can_read(passage, last_moment) }
  }

  require if statement.episodes[position].outcome is :quoted(quote) and listing.added_words > 0 {
    quote.rented_until is some(rented_until) and last_moment < rented_until
  }

  spec receipt = receipts_of(later.statement(reader))[at]

  claim receipt.due == 0 and receipt.overpaid == sale.spent

  spec sales = earlier.sales_of(reader)
  grants_follow_the_policy(earlier, reader, position)
  what_is_quoted(earlier, reader, position)
  owned_words_only_grow(earlier, later, reader, listing)
  what_is_due(later, reader, at, listing)
  if not (owns_enough(earlier, reader, listing)
      or buys(sales, listing.id)
      or is_renting(sales, listing.id, last_moment)) {
    prove listing.added_words == 0
    prove every passage in earlier.recut.map.passages {
      if passage.fate == :moved_to(listing.id) {
        owns(earlier.purchases_of(reader), earlier.policy, passage.from)
          or rents(earlier.purchases_of(reader), passage.from, last_moment)
      }
    } by {
      if passage.fate == :moved_to(listing.id) {
        what_can_be_read(earlier, reader, position, passage, last_moment)
      }
    }

    prove holds_whole(later, reader, listing, last_moment)
  }
}
