// What a reader gets back for withdrawn text.

part of promises

spec fn losses_of(conversion: Conversion, reader: ReaderId, kind: Kind) -> [Loss] {
  losses_in(kind, conversion.purchases_of(reader), conversion.recut, conversion.policy)
}

// A purchase that lost text is refunded, by the share of its episode that the map withdraws.
pub proof fn withdrawn_text_is_refunded(conversion: Conversion, reader: ReaderId, at: Size) {
  require at < conversion.purchases_of(reader).size

  spec purchase = conversion.purchases_of(reader)[at]
  spec passages = conversion.recut.map.passages.filter(passage => passage.from == purchase.episode)
  spec has_ended = purchase.tenure is :rented_until(end) and end <= conversion.policy.effective_at
  spec refunds = conversion.statement(reader).refunds

  claim (any refund in refunds { refund.purchase == purchase.id })
    == (not has_ended and any passage in passages { passage.fate is :withdrawn })
  claim every refund in refunds {
    if refund.purchase == purchase.id { is_withdrawn_share(refund.withdrawn, passages) }
  }

  spec share = conversion.recut.withdrawn_shares[purchase.episode]
  prove is_withdrawn_share(share, passages)
  prove (share.part > 0) == any passage in passages { passage.fate is :withdrawn } by {
    some_words_are_withdrawn(passages)
  }

  prove every other in conversion.purchases_of(reader) {
    if other.id == purchase.id { other == purchase }
  }
}

proof fn some_words_are_withdrawn(passages: [Passage]) {
  claim (passages.sum(passage => if passage.fate is :withdrawn { passage.words } else { 0 }) > 0)
    == any passage in passages { passage.fate is :withdrawn }
}

// In each kind of coin, a reader's refunds add up to their exact withdrawn share, rounded just
// once. So do the first few of them, which settles each refund's amount.
pub proof fn refunds_are_rounded_once(conversion: Conversion, reader: ReaderId, kind: Kind) {
  spec refunds = amounts_in(kind, conversion.statement(reader).refunds)
  spec losses = losses_of(conversion, reader, kind)
  spec rounding = conversion.policy.refund_rounding

  claim are_rounded_once(refunds, losses, rounding)
  claim is_rounded(refunds.sum(), exact_total(losses), rounding)

  prove refunds[..losses.size] == refunds and losses[..losses.size] == losses
}

// Each refund is of one of the reader's own purchases. In each kind of coin, it's less than a coin
// from that purchase's exact share, no more than it spent, and all of that if the whole episode is
// withdrawn.
pub proof fn each_refund_is_fair(conversion: Conversion, reader: ReaderId) {
  claim every refund in conversion.statement(reader).refunds {
    spec withdrawn = refund.withdrawn
    any purchase in conversion.purchases_of(reader) {
      purchase.id == refund.purchase
        and purchase.reader == reader
        and is_fair(refund.coins.paid, Loss { spent: purchase.spent.paid, withdrawn })
        and is_fair(refund.coins.promotional, Loss { spent: purchase.spent.promotional, withdrawn })
    }
  }
}

// The order of a reader's purchases decides which of them get the odd coins, but not how many.
pub proof fn order_makes_no_difference_to_totals(
  first: Conversion,
  second: Conversion,
  reader: ReaderId,
  kind: Kind,
) {
  require identical(first.recut, second.recut), first.policy == second.policy
  require is_permutation(first.purchases_of(reader), second.purchases_of(reader))

  spec first_total = amounts_in(kind, first.statement(reader).refunds).sum()
  spec second_total = amounts_in(kind, second.statement(reader).refunds).sum()

  claim first_total == second_total

  total_ignores_order(losses_of(first, reader, kind), losses_of(second, reader, kind))
  refunds_are_rounded_once(first, reader, kind)
  refunds_are_rounded_once(second, reader, kind)
  rounding_has_one_answer(
    first_total,
    second_total,
    exact_total(losses_of(first, reader, kind)),
    first.policy.refund_rounding,
  )
}

// Whether these are the same purchases, apart from what they spent in the other kind of coin.
spec fn spend_alike(first: [Purchase], second: [Purchase], kind: Kind) -> Bool {
  first.size == second.size and every at, purchase in first {
    purchase.episode == second[at].episode
      and purchase.tenure == second[at].tenure
      and coins_in(purchase.spent, kind) == coins_in(second[at].spent, kind)
  }
}

// What a reader spent in one kind of coin never changes their refunds in the other.
pub proof fn kinds_of_coin_are_kept_apart(
  first: Conversion,
  second: Conversion,
  reader: ReaderId,
  kind: Kind,
) {
  require identical(first.recut, second.recut), first.policy == second.policy
  require spend_alike(first.purchases_of(reader), second.purchases_of(reader), kind)

  claim amounts_in(kind, first.statement(reader).refunds)
    == amounts_in(kind, second.statement(reader).refunds)

  same_losses(
    first.purchases_of(reader),
    second.purchases_of(reader),
    kind,
    first.recut,
    first.policy,
  )
  losses_settle_refunds(
    amounts_in(kind, first.statement(reader).refunds),
    amounts_in(kind, second.statement(reader).refunds),
    losses_of(first, reader, kind),
    losses_of(second, reader, kind),
    first.policy.refund_rounding,
  )
}

proof fn same_losses(
  first: [Purchase],
  second: [Purchase],
  kind: Kind,
  recut: Recut,
  policy: Policy,
) {
  require spend_alike(first, second, kind)

  claim losses_in(kind, first, recut, policy) == losses_in(kind, second, recut, policy)

  if first.size > 0 {
    same_losses(first[..first.size - 1], second[..first.size - 1], kind, recut, policy)
  }
}

pub proof fn nothing_is_refunded_twice(conversion: Conversion, reader: ReaderId) {
  spec refunds = conversion.statement(reader).refunds

  claim every later in 0..refunds.size {
    every earlier in 0..later { refunds[earlier].purchase != refunds[later].purchase }
  }
}

// Nor is a purchase refunded to two readers.
pub proof fn no_refund_is_shared(conversion: Conversion, reader: ReaderId, other: ReaderId) {
  require reader != other

  claim every refund in conversion.statement(reader).refunds {
    every others in conversion.statement(other).refunds { refund.purchase != others.purchase }
  }

  each_refund_is_fair(conversion, other)
}
