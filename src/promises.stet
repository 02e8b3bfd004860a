// What a reader is promised, in terms of their purchases and sales, the map and their statement.

import json
import ./coins { Kind, coins_in, is_lowered }
import ./conversion { Conversion, Statement }
import ./editions { Listing, NewId, OldId, Passage, Recut, is_withdrawn_share, new_words }
import ./losses {
  Loss, are_rounded_once, exact_total, is_fair, is_rounded, losses_settle_refunds,
  rounding_has_one_answer, total_ignores_order,
}
import ./policy { Policy }
import ./purchases { Purchase, ReaderId, holdings_of, owns, rents }
import ./refunds { amounts_in, losses_in, refundable }
import ./sales { Receipt, Sale, buys, is_latest_end, is_renting }
import ./standings { Standing, tenure_of_whole }

part promises/reading
part promises/quotes
part promises/rentals
part promises_sales, promises_brief

spec fn owned_words(conversion: Conversion, reader: ReaderId, listing: Listing) -> Int {
  purchases = conversion.purchases_of(reader)
  conversion.recut.map.passages
    .filter(passage => passage.fate == :moved_to(listing.id))
    .sum(passage => if owns(purchases, conversion.policy, passage.from) {
      passage.words
    } else {
      0
    })
}

// Whether the reader owns the policy's share of a new episode.
spec fn owns_enough(conversion: Conversion, reader: ReaderId, listing: Listing) -> Bool {
  100 * owned_words(conversion, reader, listing)
    >= conversion.policy.grant_at_percent * new_words(listing, conversion.recut.map.passages)
}

// A purchase that lost text is refunded, by the share of its episode that the map withdraws.
pub proof fn withdrawn_text_is_refunded(conversion: Conversion, reader: ReaderId, at: Size) {
  require at < conversion.purchases_of(reader).size

  spec purchase = conversion.purchases_of(reader)[at]
  spec passages = conversion.recut.map.passages.filter(passage => passage.from == purchase.episode)
  spec has_ended = purchase.tenure is :rented_until(end) and end <= conversion.policy.effective_at
  spec refunds = conversion.statement(reader).refunds

  claim (any refund in refunds { refund.purchase == purchase.id })
    == (not has_ended and any passage in passages { passage.fate is :withdrawn })
  claim every refund in refunds {
    if refund.purchase == purchase.id { is_withdrawn_share(refund.withdrawn, passages) }
  }

  spec share = conversion.recut.withdrawn_shares[purchase.episode]
  prove is_withdrawn_share(share, passages)
  prove (share.part > 0) == any passage in passages { passage.fate is :withdrawn } by {
    some_words_are_withdrawn(passages)
  }

  prove every other in conversion.purchases_of(reader) {
    if other.id == purchase.id { other == purchase }
  }
}

proof fn some_words_are_withdrawn(passages: [Passage]) {
  claim (passages.sum(passage => if passage.fate is :withdrawn { passage.words } else { 0 }) > 0)
    == any passage in passages { passage.fate is :withdrawn }
}

spec fn losses_of(conversion: Conversion, reader: ReaderId, kind: Kind) -> [Loss] {
  losses_in(kind, conversion.purchases_of(reader), conversion.recut, conversion.policy)
}

// In each kind of coin, a reader's refunds add up to their exact withdrawn share, rounded just
// once. So do the first few of them, which settles each refund's amount.
pub proof fn refunds_are_rounded_once(conversion: Conversion, reader: ReaderId, kind: Kind) {
  spec refunds = amounts_in(kind, conversion.statement(reader).refunds)
  spec losses = losses_of(conversion, reader, kind)
  spec rounding = conversion.policy.refund_rounding

  claim are_rounded_once(refunds, losses, rounding)
  claim is_rounded(refunds.sum(), exact_total(losses), rounding)

  prove refunds[..losses.size] == refunds and losses[..losses.size] == losses
}

// Each refund is less than a coin from its own purchase's exact share. It's no more than that
// purchase spent, and all of it if the whole episode is withdrawn.
pub proof fn each_refund_is_fair(conversion: Conversion, reader: ReaderId, kind: Kind) {
  claim every refund in conversion.statement(reader).refunds {
    any purchase in conversion.purchases_of(reader) {
      purchase.id == refund.purchase and is_fair(coins_in(refund.coins, kind), Loss {
        spent: coins_in(purchase.spent, kind),
        withdrawn: refund.withdrawn,
      })
    }
  }
}

// A store may have paid the refunds so far, so recording more purchases leaves them as they were.
pub proof fn later_purchases_change_no_refund(
  earlier: Conversion,
  later: Conversion,
  reader: ReaderId,
) {
  require identical(earlier.recut, later.recut), earlier.policy == later.policy
  require earlier.purchases_of(reader).is_prefix_of(later.purchases_of(reader))

  spec before = earlier.statement(reader).refunds
  spec after = later.statement(reader).refunds

  claim before.is_prefix_of(after)

  spec first = earlier.purchases_of(reader)
  spec more = later.purchases_of(reader)[first.size..]
  prove later.purchases_of(reader) == first + more
  prove refundable(later.purchases_of(reader), later.recut, later.policy)
    == refundable(first, earlier.recut, earlier.policy)
      + refundable(more, earlier.recut, earlier.policy)
  prove every kind: Kind {
    amounts_in(kind, before).is_prefix_of(amounts_in(kind, after))
  } by {
    losses_settle_refunds(
      amounts_in(kind, before),
      amounts_in(kind, after),
      losses_of(earlier, reader, kind),
      losses_of(later, reader, kind),
      earlier.policy.refund_rounding,
    )
  }
}

// The order of a reader's purchases decides which of them get the odd coins, but not how many.
pub proof fn order_makes_no_difference_to_totals(
  first: Conversion,
  second: Conversion,
  reader: ReaderId,
  kind: Kind,
) {
  require identical(first.recut, second.recut), first.policy == second.policy
  require is_permutation(first.purchases_of(reader), second.purchases_of(reader))

  spec first_total = amounts_in(kind, first.statement(reader).refunds).sum()
  spec second_total = amounts_in(kind, second.statement(reader).refunds).sum()

  claim first_total == second_total

  total_ignores_order(losses_of(first, reader, kind), losses_of(second, reader, kind))
  refunds_are_rounded_once(first, reader, kind)
  refunds_are_rounded_once(second, reader, kind)
  rounding_has_one_answer(
    first_total,
    second_total,
    exact_total(losses_of(first, reader, kind)),
    first.policy.refund_rounding,
  )
}

// Every refund is of one of the reader's own purchases, and within what that cost in each kind of
// coin.
pub proof fn refunds_were_spent(conversion: Conversion, reader: ReaderId) {
  claim every refund in conversion.statement(reader).refunds {
    any purchase in conversion.purchases_of(reader) {
      purchase.id == refund.purchase
        and purchase.reader == reader
        and refund.coins.paid <= purchase.spent.paid
        and refund.coins.promotional <= purchase.spent.promotional
    }
  }
}

// Whether these are the same purchases, apart from what they spent in the other kind of coin.
spec fn spend_alike(first: [Purchase], second: [Purchase], kind: Kind) -> Bool {
  first.size == second.size and every at, purchase in first {
    purchase.episode == second[at].episode
      and purchase.tenure == second[at].tenure
      and coins_in(purchase.spent, kind) == coins_in(second[at].spent, kind)
  }
}

// What a reader spent in one kind of coin never changes their refunds in the other.
pub proof fn kinds_of_coin_are_kept_apart(
  first: Conversion,
  second: Conversion,
  reader: ReaderId,
  kind: Kind,
) {
  require identical(first.recut, second.recut), first.policy == second.policy
  require spend_alike(first.purchases_of(reader), second.purchases_of(reader), kind)

  claim amounts_in(kind, first.statement(reader).refunds)
    == amounts_in(kind, second.statement(reader).refunds)

  same_losses(
    first.purchases_of(reader),
    second.purchases_of(reader),
    kind,
    first.recut,
    first.policy,
  )
  losses_settle_refunds(
    amounts_in(kind, first.statement(reader).refunds),
    amounts_in(kind, second.statement(reader).refunds),
    losses_of(first, reader, kind),
    losses_of(second, reader, kind),
    first.policy.refund_rounding,
  )
}

proof fn same_losses(
  first: [Purchase],
  second: [Purchase],
  kind: Kind,
  recut: Recut,
  policy: Policy,
) {
  require spend_alike(first, second, kind)

  claim losses_in(kind, first, recut, policy) == losses_in(kind, second, recut, policy)

  if first.size > 0 {
    same_losses(first[..first.size - 1], second[..first.size - 1], kind, recut, policy)
  }
}

pub proof fn nothing_is_refunded_twice(conversion: Conversion, reader: ReaderId) {
  spec refunds = conversion.statement(reader).refunds

  claim every later in 0..refunds.size {
    every earlier in 0..later { refunds[earlier].purchase != refunds[later].purchase }
  }
}

// Nor is a purchase refunded to two readers.
pub proof fn no_refund_is_shared(conversion: Conversion, reader: ReaderId, other: ReaderId) {
  require reader != other

  claim every refund in conversion.statement(reader).refunds {
    every others in conversion.statement(other).refunds { refund.purchase != others.purchase }
  }

  refunds_were_spent(conversion, other)
}

pub proof fn other_readers_make_no_difference(
  first: Conversion,
  second: Conversion,
  reader: ReaderId,
) {
  require identical(first.recut, second.recut), first.policy == second.policy
  require first.purchases_of(reader) == second.purchases_of(reader)
  require first.sales_of(reader) == second.sales_of(reader)

  claim first.statement(reader) == second.statement(reader)
}

// RFC 3339 has four digits for the year. Every time in a statement is after the recut, and before
// 10000-01-01T00:00:00Z, which is 2,932,897 days after the start of 1970.
pub proof fn no_time_is_after_9999(conversion: Conversion, reader: ReaderId, at: Size) {
  require at < conversion.recut.episodes.size

  claim if conversion.statement(reader).episodes[at].outcome is :quoted(quote) {
    every kept in quote.kept {
      if kept.tenure is :rented_until(end) {
        conversion.policy.effective_at < end < Moment.epoch() + 24h * 2_932_897
      }
    }
  }

  claim if conversion.statement(reader).episodes[at].outcome is :quoted(quote)
      and quote.rented_until is some(end) {
    conversion.policy.effective_at < end < Moment.epoch() + 24h * 2_932_897
  }
}

// A store that's sent a statement as JSON reads back the same access, prices and refunds.
pub proof fn json_loses_nothing(statement: Statement) {
  claim json.try_decode<Statement>(json.encode(statement)) == statement
}
