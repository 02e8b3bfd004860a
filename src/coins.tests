test "a quote is the list price of the words that are lacking" {
  expect price_to_complete(10, Share { part: 0, whole: 1000 }) == 10
  expect price_to_complete(10, Share { part: 600, whole: 1000 }) == 4
  expect price_to_complete(10, Share { part: 1000, whole: 1000 }) == 0
}

test "a quote is rounded down, even to nothing" {
  expect price_to_complete(10, Share { part: 1, whole: 1000 }) == 9
  expect price_to_complete(3, Share { part: 700, whole: 1000 }) == 0
}

test "the largest numbers give an exact quote" {
  most = Int.max_value()
  expect price_to_complete(most, Share { part: 1, whole: most }) == most - 1
}
