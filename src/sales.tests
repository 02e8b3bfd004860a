// These use the example's map, policy and purchases, but B can be rented for 7 coins and C for 4.
import json
import time
import ./coins { Words }
import ./conversion { Conversion }
import ./editions { Listing }
import ./example { february, until }
import ./policy { Policy, Rentals }
import ./sample { charges, purchase, readable, sale }

fn year_10000() -> Moment {
  (time.parse("9999-12-31T23:59:59Z") else panic("it's RFC 3339")) + 1s
}

fn with_no_records(rentals: Rentals = :keep) -> Conversion {
  Conversion(Recut(example.map_with_rentals()), Policy { ..example.policy(), rentals })
}

fn example_with(sales: [Sale], rentals: Rentals = :keep) -> Conversion {
  var conversion = with_no_records(rentals)
  for bought in example.purchases() { conversion.record(bought) }
  for sold in sales { conversion.record_sale(sold) }
  conversion
}

// The example's map and policy, with no records, but A can be rented for 3 coins.
fn with_a_for_rent(added_words: Words = 0) -> Conversion {
  map = example.map_with([Listing { id: "A", price: 6, rental_price: 3, added_words }])
  Conversion(Recut(map), example.policy())
}

test "readers come in order of first appearance, whether in a purchase or a sale" {
  var conversion = with_no_records()
  conversion.record_sale(sale("s1", "cy", "A", :owned))
  conversion.record(purchase("p1", "1", :owned))
  conversion.record_sale(sale("s2", "bo", "A", :owned))
  conversion.record_sale(sale("s3", "ann", "B", :owned))
  conversion.record(purchase("p2", "1", :owned, reader: "cy"))
  expect conversion.readers() == ["cy", "ann", "bo"]
}

test "a sale is refused for the first of its mistakes, and changes nothing" {
  first = sale("s1", "ann", "B", :owned)
  late = Tenure.rented_until(year_10000())
  var conversion = example_with([first])
  reader: ReaderId = each("ann", "cy")

  expect conversion.record_sale(sale("p1", reader, "1", late)) fails :repeated_id("p1")
  expect conversion.record_sale(sale("s1", reader, "1", late)) fails :repeated_id("s1")
  expect conversion.record_sale(sale("s2", reader, "1", late)) fails :unknown_episode("1")
  expect conversion.record_sale(sale("s2", reader, "A", late)) fails :rental_ends_too_late
  expect conversion.record_sale(sale("s2", reader, "A", until(1))) fails :rental_ends_too_early
  expect conversion.record_sale(sale("s2", reader, "A", until(10))) fails :no_rental_price("A")

  expect conversion.readers() == ["ann", "bo"] and conversion.sales_of("ann") == [first]
  conversion.record_sale(sale("s2", reader, "B", :rented_until(february(1) + 1us)))
}

test "a list price excuses a missing rental price, and no other mistake" {
  var conversion = example_with([])
  late = Tenure.rented_until(year_10000())
  expect conversion.record_sale(sale("p1", "cy", "1", late, list_price: 3)) fails :repeated_id("p1")
  expect conversion.record_sale(sale("s1", "cy", "1", late, list_price: 3)) fails :unknown_episode(
    "1"
  )
  expect conversion.record_sale(
    sale("s1", "cy", "A", late, list_price: 3)
  ) fails :rental_ends_too_late
  expect conversion.record_sale(
    sale("s1", "cy", "A", until(1), list_price: 3)
  ) fails :rental_ends_too_early

  conversion.record_sale(sale("s1", "cy", "A", until(10), list_price: 3))
  expect charges(conversion.statement("cy")) == [(3, 7, 0)]
  expect readable(conversion.brief_statement("cy"), february(9)) == ["storm"]
}

test "a rental that ends after 9999 is too late, even if the recut is later still" {
  end = year_10000()
  var conversion = Conversion(with_no_records().recut, Policy { effective_at: end + 1h })
  expect conversion.record_sale(
    sale("s1", "ann", "B", :rented_until(end))
  ) fails :rental_ends_too_late
}

test "a purchase with a sale's id is refused" {
  var conversion = example_with([sale("s1", each("ann", "cy"), "B", :owned)])
  expect conversion.record(purchase("s1", "2", :owned)) fails :repeated_purchase("s1")
  expect conversion.purchases_of("ann").size == 2
}

test "an owned sale unlocks the episode for good, and changes nothing else" {
  conversion = example_with([sale("s1", "ann", "B", :owned, paid: each(10, 7))])
  ann = conversion.statement("ann")
  expect ann.episodes[1]
    == Standing { episode: "B", words: 1400, owned_words: 400, outcome: :bought }
  expect readable(ann, year_10000()) == ["storm", "wreck", "island", "sail"]
  expect ann.refunds.map(refund => refund.coins) == [Payment { paid: 2, promotional: 1 }]
  expect charges(conversion.statement("ann")) == [(10, 0, 0)]
  expect conversion.statement("bo") == example_with([]).statement("bo")
}

test "a rented sale isn't upgraded, and the latest end counts" {
  var conversion = example_with(
    [sale("s1", "cy", "B", until(10), paid: 7), sale("s2", "cy", "B", until(5), paid: 7)],
    :upgrade,
  )

  expect conversion.readers() == ["ann", "bo", "cy"]
  renting = conversion.statement("cy")
  expect json.encode(renting).contains(
    `{"quoted":{"price":14,"rental_price":7,"kept":[],"rented_until":"2027-02-10T00:00:00.000Z"}}`
  )
  expect readable(renting, february(10) - 1us) == ["wreck", "island"]
  expect readable(renting, february(10)).is_empty()
  expect charges(conversion.statement("cy")) == [(7, 0, 0), (0, 7, 0)]

  conversion.record_sale(sale("s3", "cy", "B", :owned, paid: 14))
  expect conversion.statement("cy").episodes[1].outcome is :bought
  expect charges(conversion.statement("cy")) == [(7, 0, 0), (0, 7, 0), (14, 0, 0)]
}

test "a rented sale that ends before an old rental doesn't cut it short" {
  bo = example_with([sale("s1", "bo", "B", until(2), paid: 7)]).statement("bo")
  expect readable(bo, february(1)) == ["wreck", "island"]
  expect readable(bo, february(2)) == ["island"]
}

test "an old rental lowers a rental price only if it's upgraded" {
  rental = sale("s1", "bo", "B", until(2), paid: 7)
  expect charges(example_with([rental]).statement("bo")) == [(7, 0, 0)]

  upgraded = example_with([rental], :upgrade)
  expect upgraded.statement("bo").episodes[1]
    is Standing { owned_words: 1000, outcome: :quoted(Quote { price: 4, .. }), .. }
  expect charges(upgraded.statement("bo")) == [(2, 5, 0)]
}

test "what's due is taken from paid coins first, and the rest is overpaid" {
  most = Int.max_value()
  (paid, promotional, paid_back, promotional_back) = each(
    (14, 0, 4, 0),
    (12, 2, 2, 2),
    (6, 8, 0, 4),
    (0, 14, 0, 4),
    (most, most, 9223372036854775797, most),
  )

  expect charges(example_with([sale("s1", "ann", "B", :owned, paid, promotional)]).statement("ann"))
    == [(10, paid_back, promotional_back)]
}

test "nothing is due for an episode that's already bought, or granted" {
  conversion = example_with([
    sale("s1", "ann", "B", :owned, paid: 10),
    sale("s2", "ann", "B", :owned, paid: 7, promotional: 3),
    sale("s3", "ann", "B", until(10), paid: 5),
    sale("s4", "ann", "C", :owned, paid: 8),
  ])

  expect charges(conversion.statement("ann")) == [(10, 0, 0), (0, 7, 3), (0, 5, 0), (0, 8, 0)]
  expect conversion.statement("ann").episodes.map(standing => standing.outcome)
    == [:granted, :bought, :granted]
}

test "a purchase that arrives late lowers what was due" {
  var conversion = with_no_records()
  conversion.record_sale(sale("s1", "ann", "B", :owned, paid: 8, promotional: 6))
  expect charges(conversion.statement("ann")) == [(14, 0, 0)]

  conversion.record(purchase("p1", "1", :owned, paid: 10, promotional: 0))
  expect charges(conversion.statement("ann")) == [(10, 0, 4)]

  conversion.record(purchase("p4", "2", :owned))
  expect charges(conversion.statement("ann")) == [(0, 8, 6)]
  expect conversion.statement("ann").episodes[1].outcome is :granted
}

test "nothing is due on a rental that ends no later than an earlier one" {
  var conversion = with_a_for_rent()
  for at, day in [u8(10), 10, 5, 11] {
    conversion.record_sale(sale(PurchaseId("s{at}"), "cy", "A", until(day), 2, promotional: 1))
  }

  rentals: List<(Int, Int, Int)> = [(3, 0, 0), (0, 2, 1), (0, 2, 1), (3, 0, 0)]
  expect charges(conversion.statement("cy")) == rentals

  conversion.record_sale(sale("s4", "cy", "A", :owned, paid: 6))
  expect charges(conversion.statement("cy")) == rentals + [(6, 0, 0)]
}

test "nothing is due on a rental if an old one opens the whole episode for as long" {
  june_1 = february(1) + 24h * 120
  (end, added_words, charge) = each(
    (february(10), Words(0), (0, 3, 0)),
    (june_1, 0, (0, 3, 0)),
    (june_1 + 1us, 0, (3, 0, 0)),
    (june_1 + 24h, 0, (3, 0, 0)),
    (june_1, 1, (3, 0, 0)),
  )

  var conversion = with_a_for_rent(added_words)
  conversion.record(purchase("p1", "1", :rented_until(june_1)))
  conversion.record_sale(sale("s1", "ann", "A", :rented_until(end), paid: 3))
  expect charges(conversion.statement("ann")) == [charge]
}

test "an old rental that arrives late can leave nothing due, and changes no quote" {
  var conversion = example_with([sale("s1", "ann", "B", until(10), paid: 4, promotional: 3)])
  expect charges(conversion.statement("ann")) == [(5, 0, 2)]

  conversion.record(purchase("p4", "2", until(9)))
  expect charges(conversion.statement("ann")) == [(5, 0, 2)]

  conversion.record(purchase("p5", "2", until(10)))
  expect charges(conversion.statement("ann")) == [(0, 4, 3)]
  expect conversion.statement("ann").episodes[1].outcome
    is :quoted(Quote { price: 10, rental_price: some(5), .. })
}
