// The facts about fractions that the proofs of refunds rest on.

part of losses

proof fn adding_keeps_worth(first: Amount, second: Amount, added: Amount) {
  require first.is_worth(second)

  claim first.plus(added).is_worth(second.plus(added))
}

proof fn worth_carries_over(first: Amount, second: Amount, third: Amount) {
  require first.is_worth(second), second.is_worth(third)

  claim first.is_worth(third)
}

proof fn rounding_goes_by_worth(coins: Int, first: Amount, second: Amount, rounding: Rounding) {
  require first.is_worth(second), is_rounded(coins, first, rounding)

  claim is_rounded(coins, second, rounding)
}

proof fn difference_is_fair(given: Int, due: Int, before: Amount, loss: Loss, rounding: Rounding) {
  require is_rounded(given, before, rounding),
    is_rounded(due, before.plus(exact_share(loss)), rounding)

  claim is_fair(due - given, loss)

  spec share = exact_share(loss)
  prove (due - given - 1) * share.denominator
    < share.numerator
    < (due - given + 1) * share.denominator
}

proof fn one_more_refund(
  refunds: [Int],
  refund: Int,
  losses: [Loss],
  loss: Loss,
  rounding: Rounding,
) {
  require are_rounded_once(refunds, losses, rounding)
  require is_rounded(refunds.sum() + refund, exact_total(losses + [loss]), rounding)

  claim are_rounded_once(refunds + [refund], losses + [loss], rounding)
}

pub proof fn rounding_has_one_answer(first: Int, second: Int, exact: Amount, rounding: Rounding) {
  require is_rounded(first, exact, rounding), is_rounded(second, exact, rounding)

  claim first == second
}

// A refund is settled by the losses up to its own.
pub proof fn losses_settle_refunds(
  first: [Int],
  second: [Int],
  losses: [Loss],
  longer: [Loss],
  rounding: Rounding,
) {
  require are_rounded_once(first, losses, rounding), are_rounded_once(second, longer, rounding)
  require losses.is_prefix_of(longer)

  claim first.is_prefix_of(second)

  prove every count in 0..=losses.size { first[..count].sum() == second[..count].sum() } by {
    prove longer[..count] == losses[..count]
    rounding_has_one_answer(
      first[..count].sum(),
      second[..count].sum(),
      exact_total(losses[..count]),
      rounding,
    )
  }

  prove every at in 0..losses.size { first[at] == second[at] } by {
    prove first[..at + 1].sum() == second[..at + 1].sum()
    prove first[..at].sum() == second[..at].sum()
  }
}

pub proof fn total_ignores_order(first: [Loss], second: [Loss]) {
  require is_permutation(first, second)
  decreases first.size

  claim exact_total(first) == exact_total(second)

  if first.last() is some(last) and second.find(last) is some(at) {
    any_loss_can_come_last(second, at)
    total_ignores_order(first[..first.size - 1], second.without(at))
  }
}

proof fn any_loss_can_come_last(losses: [Loss], at: Int) {
  require 0 <= at < losses.size

  claim exact_total(losses) == exact_total(losses.without(at)).plus(exact_share(losses[at]))

  spec rest = losses[..losses.size - 1]
  spec last = losses[losses.size - 1]
  if at < rest.size {
    any_loss_can_come_last(rest, at)
    prove losses.without(at) == rest.without(at) + [last]
    prove exact_total(losses.without(at)) == exact_total(rest.without(at)).plus(exact_share(last))
    shares_can_swap(exact_total(rest.without(at)), exact_share(losses[at]), exact_share(last))
  } else {
    prove losses.without(at) == rest
  }
}

proof fn shares_can_swap(total: Amount, first: Amount, second: Amount) {
  claim total.plus(first).plus(second) == total.plus(second).plus(first)
}
