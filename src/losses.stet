// What a reader lost to withdrawn text, in one kind of coin, and the whole coins that repay it.

import big { Integer }
import ./coins { Coins, Rounding, Share }

part losses_lemmas

must only panic explicitly

// What one purchase spent, and the share of its episode that's gone.
pub data Loss { spent: Coins, withdrawn: Share }

// An amount of coins that needn't be whole.
pub spec data Amount { numerator: Int, denominator: Int } where denominator > 0

pub spec fn Amount.plus(self, other: Amount) -> Amount {
  Amount {
    numerator: @numerator * other.denominator + other.numerator * @denominator,
    denominator: @denominator * other.denominator,
  }
}

pub spec fn Amount.is_worth(self, other: Amount) -> Bool {
  @numerator * other.denominator == other.numerator * @denominator
}

pub spec fn exact_share(loss: Loss) -> Amount {
  Amount { numerator: loss.spent * loss.withdrawn.part, denominator: loss.withdrawn.whole }
}

pub spec fn exact_total(losses: [Loss]) -> Amount {
  last = losses.last() else return Amount { numerator: 0, denominator: 1 }
  exact_total(losses[..losses.size - 1]).plus(exact_share(last))
}

pub spec fn is_rounded(coins: Int, exact: Amount, rounding: Rounding) -> Bool {
  match rounding {
    :down => coins * exact.denominator <= exact.numerator < (coins + 1) * exact.denominator
    :up => (coins - 1) * exact.denominator < exact.numerator <= coins * exact.denominator
  }
}

// Whether the first of these refunds, however many are taken, add up to the exact total of their
// losses, rounded once.
pub spec fn are_rounded_once(refunds: [Int], losses: [Loss], rounding: Rounding) -> Bool {
  refunds.size == losses.size and every count in 0..=losses.size {
    is_rounded(refunds[..count].sum(), exact_total(losses[..count]), rounding)
  }
}

// Whether a refund is less than a coin from its own exact share, and no more than was spent.
pub spec fn is_fair(refund: Int, loss: Loss) -> Bool {
  (is_rounded(refund, exact_share(loss), :down) or is_rounded(refund, exact_share(loss), :up))
    and 0 <= refund <= loss.spent
    and if loss.withdrawn.part == loss.withdrawn.whole { refund == loss.spent } else { true }
}

// The refund for each of one reader's losses: their running total, rounded, less what the earlier
// refunds gave.
pub fn refund_each(losses: [Loss], rounding: Rounding) -> List<Coins> {
  claim are_rounded_once(result, losses, rounding)
  claim every at, loss in losses { is_fair(result[at], loss) }

  var refunds = List<Coins>(), total = Total.zero(), given = Integer.from_int(0)
  for at, loss in losses {
    // The total may have a smaller denominator than the spec's, but is worth just the same.
    invariant total.amount().is_worth(exact_total(losses[..at]))
    invariant given.value() == refunds.sum()

    // So the refunds so far are those that the losses so far would get alone.
    invariant are_rounded_once(refunds, losses[..at], rounding)

    spec before = total.amount()
    total = total.plus(loss)
    due = total.rounded(rounding)
    proof {
      spec exact = exact_total(losses[..at])
      prove exact_total(losses[..at + 1]) == exact.plus(exact_share(loss))
      worth_carries_over(
        total.amount(),
        before.plus(exact_share(loss)),
        exact.plus(exact_share(loss)),
      )
      rounding_goes_by_worth(due.value(), total.amount(), exact.plus(exact_share(loss)), rounding)
      difference_is_fair(given.value(), due.value(), exact, loss, rounding)
    }

    refunds.push(due.sub(given).to_int() else never)
    given = due
  }

  refunds
}

// A running total. Its denominator is the least common multiple of the episodes' lengths, which
// a few dozen different ones take past 128 bits.
type Total { numerator: Integer, denominator: Integer }
  claim @denominator.value() > 0

spec fn Total.amount(self) -> Amount {
  Amount { numerator: @numerator.value(), denominator: @denominator.value() }
}

fn Total.zero() -> Total {
  Total { numerator: Integer.from_int(0), denominator: Integer.from_int(1) }
}

fn Total.plus(self, loss: Loss) -> Total {
  claim result.amount().is_worth(@amount().plus(exact_share(loss)))

  // The greatest common divisor is that of two small numbers. Reducing the whole fraction would
  // take far longer.
  whole = loss.withdrawn.whole
  division = @denominator.div_rem_floor(Integer.from_int(whole)) else never
  remainder = division.remainder.to_int() else never
  common = whole.gcd(remainder)
  growth = whole / common

  // This is the new denominator, divided by `whole`.
  per_word = division.quotient.mul_int(growth).add_int(remainder / common)
  prove per_word.value() * whole == @denominator.value() * growth
  share = per_word.mul(Integer.from_i128(i128(loss.spent) * loss.withdrawn.part))
  Total {
    numerator: @numerator.mul_int(growth).add(share),
    denominator: @denominator.mul_int(growth),
  }
}

fn Total.rounded(self, rounding: Rounding) -> Integer {
  claim is_rounded(result.value(), @amount(), rounding)

  direction: Round = match rounding {
    :down => :floor
    :up => :ceiling
  }

  @numerator.div_rounded(@denominator, direction) else never
}
