// A purchase or a sale that's recorded later takes back nothing that a statement gave.

part of promises

// Whether `later` is `earlier`, once any more purchases and sales have been recorded for the
// reader.
spec fn comes_after(later: Conversion, earlier: Conversion, reader: ReaderId) -> Bool {
  identical(earlier.recut, later.recut)
    and earlier.policy == later.policy
    and earlier.purchases_of(reader).is_prefix_of(later.purchases_of(reader))
    and earlier.sales_of(reader).is_prefix_of(later.sales_of(reader))
}

proof fn owned_words_only_grow(
  earlier: Conversion,
  later: Conversion,
  reader: ReaderId,
  listing: Listing,
) {
  require comes_after(later, earlier, reader)

  claim owned_words(earlier, reader, listing) <= owned_words(later, reader, listing)

  prove every episode: OldId {
    if owns(earlier.purchases_of(reader), earlier.policy, episode) {
      owns(later.purchases_of(reader), later.policy, episode)
    }
  }
}

pub proof fn later_records_take_no_text_away(
  earlier: Conversion,
  later: Conversion,
  reader: ReaderId,
  passage: Passage,
  moment: Moment,
) {
  require comes_after(later, earlier, reader), earlier.recut.map.passages.has(passage)

  claim if earlier.statement(reader).can_read(passage, moment) {
    later.statement(reader).can_read(passage, moment)
  }

  if earlier.recut.map.episodes.find_where(listing => passage.fate == :moved_to(listing.id))
      is some(at) {
    owned_words_only_grow(earlier, later, reader, earlier.recut.map.episodes[at])
    what_can_be_read(earlier, reader, at, passage, moment)
    what_can_be_read(later, reader, at, passage, moment)
  }
}

// This covers an episode's added text too, which isn't in any passage.
pub proof fn later_records_lock_no_episode(
  earlier: Conversion,
  later: Conversion,
  reader: ReaderId,
  at: Size,
) {
  require comes_after(later, earlier, reader), at < earlier.recut.map.episodes.size

  claim if later.statement(reader).episodes[at].outcome is :quoted(quote) {
    earlier.statement(reader).episodes[at].outcome is :quoted(first)
      and if first.rented_until is some(end) {
        quote.rented_until is some(last) and end <= last
      } else {
        true
      }
  }

  owned_words_only_grow(earlier, later, reader, earlier.recut.map.episodes[at])
  grants_follow_the_policy(earlier, reader, at)
  grants_follow_the_policy(later, reader, at)
  what_is_quoted(earlier, reader, at)
  what_is_quoted(later, reader, at)
}

// A store may have paid the refunds so far, so recording more purchases leaves them as they were.
pub proof fn later_purchases_change_no_refund(
  earlier: Conversion,
  later: Conversion,
  reader: ReaderId,
) {
  require identical(earlier.recut, later.recut), earlier.policy == later.policy
  require earlier.purchases_of(reader).is_prefix_of(later.purchases_of(reader))

  spec before = earlier.statement(reader).refunds
  spec after = later.statement(reader).refunds

  claim before.is_prefix_of(after)

  spec first = earlier.purchases_of(reader)
  spec more = later.purchases_of(reader)[first.size..]
  prove later.purchases_of(reader) == first + more
  prove refundable(later.purchases_of(reader), later.recut, later.policy)
    == refundable(first, earlier.recut, earlier.policy)
      + refundable(more, earlier.recut, earlier.policy)
  prove every kind: Kind {
    amounts_in(kind, before).is_prefix_of(amounts_in(kind, after))
  } by {
    losses_settle_refunds(
      amounts_in(kind, before),
      amounts_in(kind, after),
      losses_of(earlier, reader, kind),
      losses_of(later, reader, kind),
      earlier.policy.refund_rounding,
    )
  }
}

// The store may have given back what was overpaid so far, and never has to ask for it again.
pub proof fn later_records_lower_no_overpayment(
  earlier: Conversion,
  later: Conversion,
  reader: ReaderId,
  at: Size,
) {
  require comes_after(later, earlier, reader), at < earlier.sales_of(reader).size

  spec before = receipts_of(earlier.statement(reader))[at]
  spec after = receipts_of(later.statement(reader))[at]

  claim after.sale == before.sale and after.due <= before.due
  claim after.overpaid.paid >= before.overpaid.paid
  claim after.overpaid.promotional >= before.overpaid.promotional

  spec sale = earlier.sales_of(reader)[at]
  spec listing = earlier.recut.map.episodes[earlier.recut.positions[sale.new_episode]]
  prove later.sales_of(reader)[..at] == earlier.sales_of(reader)[..at]
  owned_words_only_grow(earlier, later, reader, listing)
  what_is_due(earlier, reader, at, listing)
  what_is_due(later, reader, at, listing)

  // A rental that was free stays free.
  prove if sale.tenure is :rented_until(end)
      and holds_whole(earlier, reader, listing, last_moment_before(end)) {
    holds_whole(later, reader, listing, last_moment_before(end))
  }
}
