// The arithmetic of quotes and refunds. Text is measured in words, and money in whole coins.

must not panic

pub type Coins = Int where it >= 0
pub type Words = Int where it >= 0

// The two kinds of coin: those that a reader paid money for, and those that they were given.
pub data Payment { paid: Coins, promotional: Coins }
pub type Rounding = down | up

// These let a claim be made once for both kinds.
pub type Kind = paid | promotional

pub spec fn coins_in(payment: Payment, kind: Kind) -> Coins {
  match kind {
    :paid => payment.paid
    :promotional => payment.promotional
  }
}

// Some of an episode's words, such as those that a reader owns.
pub data Share { part: Words, whole: Words } where part <= whole and whole > 0

// What it costs to complete an episode. It's rounded down, since the fraction of a coin that
// rounding up would add is a charge for text that the reader owns.
pub fn price_to_complete(list_price: Coins, owned: Share) -> Coins {
  spec lacking = owned.whole - owned.part

  claim result * owned.whole <= list_price * lacking < (result + 1) * owned.whole
  claim result <= list_price
  claim if owned.part == 0 { result == list_price }

  list_price.mul_div(owned.whole - owned.part, owned.whole, :floor) else never
}

pub proof fn owning_more_never_costs_more(list_price: Coins, less: Share, more: Share) {
  require less.whole == more.whole, less.part <= more.part

  claim price_to_complete(list_price, more) <= price_to_complete(list_price, less)
}

// Whether `rounded` is the given share of `coins`, as a whole number.
pub spec fn is_rounded_share(rounded: Int, coins: Int, share: Share, rounding: Rounding) -> Bool {
  exact = coins * share.part
  match rounding {
    :down => rounded * share.whole <= exact < (rounded + 1) * share.whole
    :up => (rounded - 1) * share.whole < exact <= rounded * share.whole
  }
}

// What to give back of `spent` when a share of what it bought is withdrawn. Each kind of coin is
// rounded by itself.
pub fn refund_for(spent: Payment, withdrawn: Share, rounding: Rounding) -> Payment {
  claim is_rounded_share(result.paid, spent.paid, withdrawn, rounding)
  claim is_rounded_share(result.promotional, spent.promotional, withdrawn, rounding)
  claim result.paid <= spent.paid and result.promotional <= spent.promotional
  claim if withdrawn.part == withdrawn.whole { result == spent }

  Payment {
    paid: rounded_share(spent.paid, withdrawn, rounding),
    promotional: rounded_share(spent.promotional, withdrawn, rounding),
  }
}

fn rounded_share(coins: Coins, share: Share, rounding: Rounding) -> Coins {
  claim is_rounded_share(result, coins, share, rounding)
  claim result <= coins

  exact = i128(coins) * share.part
  match rounding {
    :down => Int(exact / share.whole)
    :up => Int((exact + share.whole - 1) / share.whole)
  }
}
