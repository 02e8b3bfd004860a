import ./sample { day, plain_policy, purchase, serial }

fn refunded(record: Purchase, policy: Policy = plain_policy()) -> Payment? {
  refunds_of([record], Recut(serial()), policy).first()?.coins
}

test "only withdrawn text is refunded" {
  expect refunded(purchase("p", "1", :owned)) is none
  expect refunded(purchase("p", "3", :owned)) == Payment { paid: 2, promotional: 1 }
  expect refunded(purchase("p", "4", :owned)) == Payment { paid: 8, promotional: 4 }
}

test "a rental is refunded only if it's running at the recut" {
  expect refunded(purchase("p", "3", :rented_until(day(11)))) == Payment { paid: 2, promotional: 1 }
  expect refunded(purchase("p", "3", :rented_until(day(10)))) is none
}

test "the policy says what becomes of a fraction of a coin" {
  cheap = purchase("p", "3", :owned, paid: 3, promotional: 0)
  expect refunded(cheap) == Payment { paid: 0, promotional: 0 }
  expect refunded(cheap, Policy { ..plain_policy(), refund_rounding: :up })
    == Payment { paid: 1, promotional: 0 }
}
