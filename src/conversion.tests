import ./coins { Rounding }
import ./editions { Listing, PassageId, PassageMap }
import ./sample { day, passage, plain_policy, purchase, serial }

fn converted(purchases: [Purchase], policy: Policy = plain_policy()) -> Conversion {
  var conversion = Conversion(Recut(serial()), policy)
  for record in purchases { conversion.record(record) }
  conversion
}

fn readable(statement: Statement, moment: Moment) -> List<PassageId> {
  serial().passages
    .filter(passage => statement.can_read(passage, moment))
    .map(passage => passage.id)
}

test "a reader keeps what they bought, and what they rented until the rental ends" {
  statement = converted([
    purchase("p1", "1", :owned),
    purchase("p2", "3", :rented_until(day(20))),
    purchase("p3", "4", :owned),
  ]).statement("ann")

  expect readable(statement, day(20) - 1ms) == ["storm", "wreck", "sail"]
  expect readable(statement, day(20)) == ["storm", "wreck"]
}

test "a rental beside a purchase still ends, unless the purchase alone earns a grant" {
  purchases = [purchase("p1", "1", :owned), purchase("p2", "2", :rented_until(day(20)))]

  // Ann owns between 28% and 29% of B, and rents the rest.
  quoted = converted(purchases, Policy { ..plain_policy(), grant_at_percent: 29 }).statement("ann")
  expect readable(quoted, day(20) - 1us) == ["storm", "wreck", "island"]
  expect readable(quoted, day(20)) == ["storm", "wreck"]

  granted = converted(purchases, Policy { ..plain_policy(), grant_at_percent: 28 }).statement("ann")
  expect readable(granted, day(20)) == ["storm", "wreck", "island"]
}

test "a granted episode unlocks neither another episode's passages nor withdrawn ones" {
  statement = converted([purchase("p1", "1", :owned)]).statement("ann")
  unlocked = statement.episodes.map(
    standing => serial().passages
      .filter(passage => standing.can_read(passage, day(10)))
      .map(passage => passage.id)
  )

  expect unlocked == [["storm"], ["wreck"], [], []]
}

test "an episode that was bought twice is owned once" {
  statement = converted([purchase("p1", "1", :owned), purchase("p2", "1", :owned)]).statement("ann")
  expect statement.episodes.map(standing => standing.owned_words) == [600, 400, 0, 0]
}

test "one reader's purchases do nothing for another" {
  conversion = converted([
    Purchase { ..purchase("p1", "2", :owned), reader: "bo" },
    purchase("p2", "1", :owned),
  ])

  expect conversion.readers() == ["bo", "ann"]
  expect readable(conversion.statement("ann"), day(10)) == ["storm", "wreck"]
  expect readable(conversion.statement("bo"), day(10)) == ["island"]
  expect readable(conversion.statement("cy"), day(10)).is_empty()
}

test "a repeated purchase, or one of an unknown episode, is refused and changes nothing" {
  var conversion = converted([purchase("p1", "1", :owned)])
  expect conversion.record(Purchase {
    ..purchase("p1", "2", :owned),
    reader: each("ann", "bo"),
  }) fails :repeated_purchase("p1")

  expect conversion.record(purchase("p2", "A", :owned)) fails :unknown_episode("A")
  expect conversion.readers() == ["ann"] and conversion.purchases_of("ann").size == 1
  conversion.record(purchase("p2", "2", :owned))
}

test "each purchase of a withdrawn episode has its own refund" {
  statement = converted([
    purchase("p1", "4", :owned, paid: 5, promotional: 0),
    purchase("p2", "1", :owned),
    purchase("p3", "4", :owned, paid: 0, promotional: 5),
  ]).statement("ann")

  expect statement.refunds.map(refund => (refund.purchase, refund.coins.paid))
    == [("p1", 5), ("p3", 0)]
}

test "a tenth of 9 paid coins and 1 promotional comes back as one of each, or as none" {
  map = PassageMap {
    passages: [passage("cut", 100, "1", :withdrawn), passage("rest", 900, "1", :moved_to("A"))],
    episodes: [Listing { id: "A", price: 9 }],
  }

  (refund_rounding, coins) = each((Rounding.up, 1), (Rounding.down, 0))
  var conversion = Conversion(Recut(map), Policy { ..plain_policy(), refund_rounding })
  conversion.record(purchase("p1", "1", :owned, paid: 9, promotional: 1))
  expect conversion.statement("ann").refunds
      .map(refund => (refund.coins.paid, refund.coins.promotional))
    == [(coins, coins)]
}
