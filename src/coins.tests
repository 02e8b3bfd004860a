test "a quote is the list price of the words that are lacking" {
  expect price_to_complete(10, Share { part: 0, whole: 1000 }) == 10
  expect price_to_complete(10, Share { part: 600, whole: 1000 }) == 4
  expect price_to_complete(10, Share { part: 1000, whole: 1000 }) == 0
}

test "a quote is rounded down, even to nothing" {
  expect price_to_complete(10, Share { part: 1, whole: 1000 }) == 9
  expect price_to_complete(3, Share { part: 700, whole: 1000 }) == 0
}

test "the largest numbers give an exact quote" {
  most = Int.max_value()
  expect price_to_complete(most, Share { part: 1, whole: most }) == most - 1
}

// Returns the paid and the promotional coins that come back when a percentage is withdrawn.
fn refunded(paid: Coins, promotional: Coins, percent: Words, rounding: Rounding) -> (Int, Int) {
  refund = refund_for(Payment { paid, promotional }, Share { part: percent, whole: 100 }, rounding)
  (refund.paid, refund.promotional)
}

test "a refund is in the coins that were spent" {
  rounding = each(Rounding.all)
  expect refunded(10, 0, 30, rounding) == (3, 0)
  expect refunded(0, 10, 30, rounding) == (0, 3)
  expect refunded(8, 4, 25, rounding) == (2, 1)
  expect refunded(7, 3, 100, rounding) == (7, 3)
  expect refunded(7, 3, 0, rounding) == (0, 0)
}

test "a refund is rounded the way that it's asked to be" {
  expect refunded(3, 0, 50, :down) == (1, 0)
  expect refunded(3, 0, 50, :up) == (2, 0)
  expect refunded(0, 3, 50, :down) == (0, 1)
  expect refunded(0, 3, 50, :up) == (0, 2)
}

test "each kind of coin is rounded by itself" {
  expect refunded(1, 1, 50, :down) == (0, 0)
  expect refunded(1, 1, 50, :up) == (1, 1)
  expect refunded(1, 9, 10, :down) == (0, 0)
  expect refunded(1, 9, 10, :up) == (1, 1)
  expect refunded(1, 1, 60, :up) == (1, 1)
}

test "the largest numbers give an exact refund" {
  most = Int.max_value()
  spent = Payment { paid: most, promotional: most }
  expect refund_for(spent, Share { part: most - 1, whole: most }, each(Rounding.all))
    == Payment { paid: most - 1, promotional: most - 1 }
}
