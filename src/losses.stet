// What a reader lost to withdrawn text, in one kind of coin.

import ./coins { Coins, Rounding, Share }

must only panic explicitly

// What one purchase spent, and the share of its episode that's gone.
pub data Loss { spent: Coins, withdrawn: Share }

// An amount of coins that needn't be whole.
pub spec data Amount { numerator: Int, denominator: Int }

pub spec fn exact_share(loss: Loss) -> Amount {
  Amount { numerator: loss.spent * loss.withdrawn.part, denominator: loss.withdrawn.whole }
}

pub spec fn exact_total(losses: [Loss]) -> Amount {
  claim result.denominator > 0

  last = losses.last() else return Amount { numerator: 0, denominator: 1 }
  before = exact_total(losses[..losses.size - 1])
  share = exact_share(last)
  Amount {
    numerator: before.numerator * share.denominator + share.numerator * before.denominator,
    denominator: before.denominator * share.denominator,
  }
}

pub spec fn is_rounded(coins: Int, exact: Amount, rounding: Rounding) -> Bool {
  match rounding {
    :down => coins * exact.denominator <= exact.numerator < (coins + 1) * exact.denominator
    :up => (coins - 1) * exact.denominator < exact.numerator <= coins * exact.denominator
  }
}
