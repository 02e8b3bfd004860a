fn loss(spent: Coins, part: Int, whole: Int) -> Loss {
  Loss { spent, withdrawn: Share { part, whole } }
}

test "a share that's a whole number of coins comes back as it is" {
  rounding = each(Rounding.all)
  losses = [
    loss(10, 30, 100),
    loss(0, 30, 100),
    loss(8, 25, 100),
    loss(7, 100, 100),
    loss(7, 0, 100),
  ]
  expect refund_each(losses, rounding) == [3, 0, 2, 7, 0]
  expect refund_each([], rounding).is_empty()
}

test "a refund is rounded the way that it's asked to be" {
  expect refund_each([loss(3, 50, 100)], :down) == [1]
  expect refund_each([loss(3, 50, 100)], :up) == [2]
}

test "a fraction is carried past a purchase that spent nothing or lost everything" {
  losses = [loss(1, 1, 2), loss(0, 1, 3), loss(5, 7, 7), loss(1, 1, 2)]
  expect refund_each(losses, :down) == [0, 0, 5, 1]
  expect refund_each(losses, :up) == [1, 0, 5, 0]
}

test "the largest numbers give an exact refund" {
  most = Int.max_value()
  expect refund_each([loss(most, most - 1, most), loss(most, most, most)], each(Rounding.all))
    == [most - 1, most]
}

test "a total that misses a whole coin by 2^-126 is rounded as any other is" {
  most = Int.max_value()
  just_under = [loss(1, 1, most), loss(1, most - 2, most - 1)]
  expect refund_each(just_under, :down) == [0, 0] and refund_each(just_under, :up) == [1, 0]
  just_over = [loss(1, 1, most - 1), loss(1, most - 1, most)]
  expect refund_each(just_over, :down) == [0, 1] and refund_each(just_over, :up) == [1, 1]
}

test "a total is exact over many different lengths" {
  // A word of each of 50 huge episodes is far less than a coin, and the rest makes it just 50.
  lengths = List.filled_by(50, at => Int.max_value() - at)
  losses = lengths.map(whole => loss(1, 1, whole)) + lengths.map(whole => loss(1, whole - 1, whole))
  expect refund_each(losses, :down) == List.filled_by(100, at => if at < 50 { 0 } else { 1 })
  expect refund_each(losses, :up)
    == List.filled_by(100, at => if at == 0 or 50 <= at < 99 { 1 } else { 0 })
}
