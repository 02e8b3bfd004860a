// Amounts, and the arithmetic of quotes and sales. Text is measured in words, and money in whole
// coins.

must not panic

pub type Coins = Int where it >= 0
pub type Words = Int where it >= 0

// The two kinds of coin: those that a reader paid money for, and those that they were given.
pub data Payment { paid: Coins, promotional: Coins }
pub type Rounding = down | up

// These let a claim be made once for both kinds.
pub type Kind = paid | promotional

pub spec fn coins_in(payment: Payment, kind: Kind) -> Coins {
  match kind {
    :paid => payment.paid
    :promotional => payment.promotional
  }
}

// Some of an episode's words, such as those that a reader owns.
pub data Share { part: Words, whole: Words } where part <= whole and whole > 0

// Whether a price is the listed one for the words that the reader doesn't own, rounded down.
pub spec fn is_lowered(price: Int, listed: Int, owned: Int, words: Int) -> Bool {
  price * words <= listed * (words - owned) < (price + 1) * words
}

// What it costs to complete an episode. It's rounded down, since the fraction of a coin that
// rounding up would add is a charge for text that the reader owns.
pub fn price_to_complete(list_price: Coins, owned: Share) -> Coins {
  claim is_lowered(result, list_price, owned.part, owned.whole)
  claim result <= list_price
  claim if owned.part == 0 { result == list_price }

  list_price.mul_div(owned.whole - owned.part, owned.whole, :floor) else never
}

pub proof fn owning_more_never_costs_more(list_price: Coins, less: Share, more: Share) {
  require less.whole == more.whole, less.part <= more.part

  claim price_to_complete(list_price, more) <= price_to_complete(list_price, less)
}

// What's left of a payment once what's due is taken, from its paid coins first.
pub fn overpayment(spent: Payment, due: Coins) -> Payment {
  claim result.paid + result.promotional == max(spent.paid + spent.promotional - due, 0)
  claim result.paid <= spent.paid and result.promotional <= spent.promotional
  claim result.paid == 0 or result.promotional == spent.promotional

  from_paid = min(due, spent.paid)
  from_promotional = min(due - from_paid, spent.promotional)
  Payment { paid: spent.paid - from_paid, promotional: spent.promotional - from_promotional }
}
