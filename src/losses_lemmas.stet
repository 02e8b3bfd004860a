// The facts about fractions that the proofs of refunds rest on.

part of losses

proof fn worth_carries_over(first: Amount, second: Amount, third: Amount) {
  require first.is_worth(second), second.is_worth(third)

  claim first.is_worth(third)
}

proof fn rounding_goes_by_worth(coins: Int, first: Amount, second: Amount, rounding: Rounding) {
  require first.is_worth(second), is_rounded(coins, first, rounding)

  claim is_rounded(coins, second, rounding)
}

proof fn difference_is_fair(given: Int, due: Int, before: Amount, loss: Loss, rounding: Rounding) {
  require is_rounded(given, before, rounding),
    is_rounded(due, before.plus(exact_share(loss)), rounding)

  claim is_fair(due - given, loss)
}

pub proof fn rounding_has_one_answer(first: Int, second: Int, exact: Amount, rounding: Rounding) {
  require is_rounded(first, exact, rounding), is_rounded(second, exact, rounding)

  claim first == second
}

// A refund is settled by the losses up to its own.
pub proof fn losses_settle_refunds(
  first: [Int],
  second: [Int],
  losses: [Loss],
  longer: [Loss],
  rounding: Rounding,
) {
  require are_rounded_once(first, losses, rounding), are_rounded_once(second, longer, rounding)
  require losses.is_prefix_of(longer)

  claim first.is_prefix_of(second)

  // Both lists' running totals are roundings of the same amounts.
  prove every count in 0..=losses.size { first[..count].sum() == second[..count].sum() }

  prove every at in 0..losses.size { first[at] == second[at] }
}

pub proof fn total_ignores_order(first: [Loss], second: [Loss]) {
  require is_permutation(first, second)
  decreases first.size

  claim exact_total(first) == exact_total(second)

  if first.last() is some(last) and second.find(last) is some(at) {
    any_loss_can_come_last(second, at)
    total_ignores_order(first[..first.size - 1], second.without(at))
  }
}

proof fn any_loss_can_come_last(losses: [Loss], at: Int) {
  require 0 <= at < losses.size

  claim exact_total(losses) == exact_total(losses.without(at)).plus(exact_share(losses[at]))

  spec rest = losses[..losses.size - 1]
  if at < rest.size { any_loss_can_come_last(rest, at) }
}
