// What a reader lost to withdrawn text, in one kind of coin, and the whole coins that repay it.

import big { Integer }
import ./coins { Coins, Rounding, Share }

must only panic explicitly

// What one purchase spent, and the share of its episode that's gone.
pub data Loss { spent: Coins, withdrawn: Share }

// An amount of coins that needn't be whole.
pub spec data Amount { numerator: Int, denominator: Int } where denominator > 0

pub spec fn exact_share(loss: Loss) -> Amount {
  Amount { numerator: loss.spent * loss.withdrawn.part, denominator: loss.withdrawn.whole }
}

pub spec fn exact_total(losses: [Loss]) -> Amount {
  last = losses.last() else return Amount { numerator: 0, denominator: 1 }
  before = exact_total(losses[..losses.size - 1])
  share = exact_share(last)
  Amount {
    numerator: before.numerator * share.denominator + share.numerator * before.denominator,
    denominator: before.denominator * share.denominator,
  }
}

pub spec fn is_rounded(coins: Int, exact: Amount, rounding: Rounding) -> Bool {
  match rounding {
    :down => coins * exact.denominator <= exact.numerator < (coins + 1) * exact.denominator
    :up => (coins - 1) * exact.denominator < exact.numerator <= coins * exact.denominator
  }
}

// Whether the first of these refunds, however many are taken, add up to the exact total of their
// losses, rounded once.
pub spec fn are_rounded_once(refunds: [Int], losses: [Loss], rounding: Rounding) -> Bool {
  refunds.size == losses.size and every count in 0..=losses.size {
    is_rounded(refunds[..count].sum(), exact_total(losses[..count]), rounding)
  }
}

// Whether a refund is less than a coin from its own exact share, and no more than was spent.
pub spec fn is_fair(refund: Int, loss: Loss) -> Bool {
  (is_rounded(refund, exact_share(loss), :down) or is_rounded(refund, exact_share(loss), :up))
    and 0 <= refund <= loss.spent
    and if loss.withdrawn.part == loss.withdrawn.whole { refund == loss.spent } else { true }
}

// The refund for each of one reader's losses: their running total, rounded, less what the earlier
// refunds gave.
pub fn refund_each(losses: [Loss], rounding: Rounding) -> List<Coins> {
  claim are_rounded_once(result, losses, rounding)
  claim every at, loss in losses { is_fair(result[at], loss) }

  var refunds = List<Coins>(), total = Total.zero(), given = Integer.from_int(0)
  for loss in losses {
    total = total.plus(loss)
    due = total.rounded(rounding)
    refunds.push(due.sub(given).to_int() else never)
    given = due
  }

  refunds
}

// A running total. Its denominator is the least common multiple of the episodes' lengths, which
// a few dozen different ones take past 128 bits.
type Total { numerator: Integer, denominator: Integer }

fn Total.zero() -> Total {
  Total { numerator: Integer.from_int(0), denominator: Integer.from_int(1) }
}

fn Total.plus(self, loss: Loss) -> Total {
  // The greatest common divisor is that of two small numbers. Reducing the whole fraction would
  // take far longer.
  whole = loss.withdrawn.whole
  division = @denominator.div_rem_floor(Integer.from_int(whole)) else never
  remainder = division.remainder.to_int() else never
  common = whole.gcd(remainder)
  growth = whole / common

  // This is the new denominator, divided by `whole`.
  per_word = division.quotient.mul_int(growth).add_int(remainder / common)
  share = per_word.mul(Integer.from_i128(i128(loss.spent) * loss.withdrawn.part))
  Total {
    numerator: @numerator.mul_int(growth).add(share),
    denominator: @denominator.mul_int(growth),
  }
}

fn Total.rounded(self, rounding: Rounding) -> Integer {
  direction: Round = match rounding {
    :down => :floor
    :up => :ceiling
  }

  @numerator.div_rounded(@denominator, direction) else never
}
