// The arithmetic of quotes and refunds. Text is measured in words, and money in whole coins.

must not panic

pub type Coins = Int where it >= 0
pub type Words = Int where it >= 0

// The two kinds of coin: those that a reader paid money for, and those that they were given.
pub data Payment { paid: Coins, promotional: Coins }
pub type Rounding = down | up

// These let a claim be made once for both kinds.
pub type Kind = paid | promotional

pub spec fn coins_in(payment: Payment, kind: Kind) -> Coins {
  match kind {
    :paid => payment.paid
    :promotional => payment.promotional
  }
}

// Some of an episode's words, such as those that a reader owns.
pub data Share { part: Words, whole: Words } where part <= whole and whole > 0

// What it costs to complete an episode. It's rounded down, since the fraction of a coin that
// rounding up would add is a charge for text that the reader owns.
pub fn price_to_complete(list_price: Coins, owned: Share) -> Coins {
  spec lacking = owned.whole - owned.part

  claim result * owned.whole <= list_price * lacking < (result + 1) * owned.whole
  claim result <= list_price
  claim if owned.part == 0 { result == list_price }

  list_price.mul_div(owned.whole - owned.part, owned.whole, :floor) else never
}

pub proof fn owning_more_never_costs_more(list_price: Coins, less: Share, more: Share) {
  require less.whole == more.whole, less.part <= more.part

  claim price_to_complete(list_price, more) <= price_to_complete(list_price, less)
}

// Whether `rounded` is the given share of `coins`, as a whole number.
pub spec fn is_rounded_share(rounded: Int, coins: Int, share: Share, rounding: Rounding) -> Bool {
  exact = coins * share.part
  match rounding {
    :down => rounded * share.whole <= exact < (rounded + 1) * share.whole
    :up => (rounded - 1) * share.whole < exact <= rounded * share.whole
  }
}

// What to give back of `spent` when a share of what it bought is withdrawn. The total is rounded
// just once, so that a reader who mixed both kinds of coin gets as many as one who didn't. If the
// fractions of the two kinds make only one coin between them, it's a promotional one.
pub fn refund_for(spent: Payment, withdrawn: Share, rounding: Rounding) -> Payment {
  spec total_spent = spent.paid + spent.promotional

  claim is_rounded_share(result.paid + result.promotional, total_spent, withdrawn, rounding)
  claim result.paid <= spent.paid and result.promotional <= spent.promotional
  claim if withdrawn.part == withdrawn.whole { result == spent }

  // Each kind is less than a coin away from its own exact share.
  claim is_rounded_share(result.paid, spent.paid, withdrawn, :down)
    or is_rounded_share(result.paid, spent.paid, withdrawn, :up)
  claim is_rounded_share(result.promotional, spent.promotional, withdrawn, :down)
    or is_rounded_share(result.promotional, spent.promotional, withdrawn, :up)

  // The paid coins are rounded up only if the total is, and the promotional ones were too.
  claim is_rounded_share(result.paid, spent.paid, withdrawn, :down)
    or (rounding is :up and is_rounded_share(result.promotional, spent.promotional, withdrawn, :up))

  total = rounded_share(i128(spent.paid) + spent.promotional, withdrawn, rounding)
  least_paid = rounded_share(spent.paid, withdrawn, :down)
  promotional = min(total - least_paid, rounded_share(spent.promotional, withdrawn, :up))
  Payment { paid: Int(total - promotional), promotional: Int(promotional) }
}

// Spending promotional coins as well never gets a reader more paid coins back.
pub proof fn promotional_coins_never_add_paid_ones(
  spent: Payment,
  withdrawn: Share,
  rounding: Rounding,
) {
  claim refund_for(spent, withdrawn, rounding).paid
    <= refund_for(Payment { paid: spent.paid, promotional: 0 }, withdrawn, rounding).paid
}

// This is wider than an Int, since the two kinds of coin together may not fit in one.
fn rounded_share(coins: i128, share: Share, rounding: Rounding) -> i128 {
  require 0 <= coins < 1 << 64

  claim is_rounded_share(result, coins, share, rounding)
  claim 0 <= result <= coins

  exact = coins * share.part
  match rounding {
    :down => exact / share.whole
    :up => (exact + share.whole - 1) / share.whole
  }
}
