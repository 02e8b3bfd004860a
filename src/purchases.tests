import ./sample { day, plain_policy, purchase }

// What a reader holds of an episode that they got in each of these ways.
fn held(tenures: [Tenure], policy: Policy = plain_policy()) -> Tenure? {
  holdings_of(tenures.map(tenure => purchase("p", "1", tenure)), policy).get("1")
}

test "a purchase outlasts a rental, whichever came first" {
  expect held([:owned, :rented_until(day(20))]) is some(:owned)
  expect held([:rented_until(day(20)), :owned]) is some(:owned)
}

test "of several rentals, the one that ends last counts" {
  expect held([:rented_until(day(12)), :rented_until(day(20)), :rented_until(day(15))])
    == :rented_until(day(20))
}

test "a rental that has ended counts for nothing, even if rentals are upgraded" {
  policy = Policy { ..plain_policy(), rentals: each(:keep, :upgrade) }
  expect held([:rented_until(day(each(9, 10)))], policy) is none
}

test "a running rental becomes ownership only if the policy says so" {
  tenure = Tenure.rented_until(each(day(10) + 1ms, day(255) + 24h * 365 * 7000))
  expect held([tenure]) == tenure
  expect held([tenure], Policy { ..plain_policy(), rentals: :upgrade }) is some(:owned)
}
