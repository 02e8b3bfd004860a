import time
import ./coins { Coins, Payment, Rounding, Share }
import ./editions { Listing, PassageId, PassageMap }
import ./example
import ./sample { day, passage, plain_policy, purchase, readable, sale, serial }

fn converted(
  purchases: [Purchase],
  policy: Policy = plain_policy(),
  map: PassageMap = serial(),
) -> Conversion {
  var conversion = Conversion(Recut(map), policy)
  for record in purchases { conversion.record(record) }
  conversion
}

fn briefly_listed(conversion: Conversion) -> List<NewId> {
  conversion.brief_statement("ann").episodes.map(standing => standing.episode)
}

// Old episodes 1, 2 and so on, which lose these shares of their words.
fn serial_losing(shares: [Share]) -> PassageMap {
  var passages = List<Passage>()
  for at, share in shares {
    from = OldId("{at + 1}")
    passages.push(passage(PassageId("cut {from}"), share.part, from, :withdrawn))
    passages.push(passage(PassageId("rest {from}"), share.whole - share.part, from, :moved_to("A")))
  }

  PassageMap { passages, episodes: [Listing { id: "A", price: 9 }] }
}

// A hundred old episodes, which each lose a tenth.
fn trimmed_serial() -> PassageMap {
  serial_losing(List.filled(100, Share { part: 100, whole: 1000 }))
}

// Ann buys each of the first `count` old episodes, with paid coins alone.
fn buying_each(count: Size, paid: Coins) -> List<Purchase> {
  List.filled_by(count, at => purchase(PurchaseId("p{at}"), OldId("{at + 1}"), :owned, paid, 0))
}

// The paid and the promotional coins in each of Ann's refunds.
fn refunded(map: PassageMap, purchases: [Purchase], refund_rounding: Rounding) -> List<(Int, Int)> {
  converted(purchases, Policy { ..plain_policy(), refund_rounding }, map)
    .statement("ann").refunds
    .map(refund => (Int(refund.coins.paid), Int(refund.coins.promotional)))
}

fn all_paid(amounts: [Int]) -> List<(Int, Int)> { amounts.map(paid => (paid, 0)) }

test "a reader keeps what they bought, and what they rented until the rental ends" {
  statement = converted([
    purchase("p1", "1", :owned),
    purchase("p2", "3", :rented_until(day(20))),
    purchase("p3", "4", :owned),
  ]).statement("ann")

  expect readable(statement, day(20) - 1ms) == ["storm", "wreck", "sail"]
  expect readable(statement, day(20)) == ["storm", "wreck"]
}

test "a rental beside a purchase still ends, unless the purchase alone earns a grant" {
  purchases = [purchase("p1", "1", :owned), purchase("p2", "2", :rented_until(day(20)))]

  // Ann owns between 28% and 29% of B, and rents the rest.
  quoted = converted(purchases, Policy { ..plain_policy(), grant_at_percent: 29 }).statement("ann")
  expect readable(quoted, day(20) - 1us) == ["storm", "wreck", "island"]
  expect readable(quoted, day(20)) == ["storm", "wreck"]

  granted = converted(purchases, Policy { ..plain_policy(), grant_at_percent: 28 }).statement("ann")
  expect readable(granted, day(20)) == ["storm", "wreck", "island"]
}

test "a granted episode unlocks neither another episode's passages nor withdrawn ones" {
  statement = converted([purchase("p1", "1", :owned)]).statement("ann")
  unlocked = statement.episodes.map(
    standing => serial().passages
      .filter(passage => standing.can_read(passage, day(10)))
      .map(passage => passage.id)
  )

  expect unlocked == [["storm"], ["wreck"], [], []]
}

test "an episode that was bought twice is owned once" {
  statement = converted([purchase("p1", "1", :owned), purchase("p2", "1", :owned)]).statement("ann")
  expect statement.episodes.map(standing => standing.owned_words) == [600, 400, 0, 0]
}

test "one reader's purchases do nothing for another" {
  conversion = converted([purchase("p1", "2", :owned, reader: "bo"), purchase("p2", "1", :owned)])

  expect conversion.readers() == ["bo", "ann"]
  expect readable(conversion.statement("ann"), day(10)) == ["storm", "wreck"]
  expect readable(conversion.statement("bo"), day(10)) == ["island"]
  expect readable(conversion.statement("cy"), day(10)).is_empty()
}

test "a repeated purchase, or one of an unknown episode, is refused and changes nothing" {
  var conversion = converted([purchase("p1", "1", :owned)])
  expect conversion.record(
    purchase("p1", "2", :owned, reader: each("ann", "bo"))
  ) fails :repeated_purchase("p1")

  expect conversion.record(purchase("p2", "A", :owned)) fails :unknown_episode("A")
  expect conversion.readers() == ["ann"] and conversion.purchases_of("ann").size == 1
  conversion.record(purchase("p2", "2", :owned))
}

test "a rental that ends after 9999 is refused under any policy, and changes nothing" {
  last_moment = time.parse("9999-12-31T23:59:59.999999Z") else panic("it's RFC 3339")
  late = Tenure.rented_until(last_moment + 1us)

  // By the later recut, the rental has ended.
  policy = Policy { effective_at: each(day(10), last_moment + 1h), rentals: each(:keep, :upgrade) }
  var conversion = converted([purchase("p1", "1", :owned)], policy)
  expect conversion.record(
    purchase("p2", "3", late, reader: each("ann", "bo"))
  ) fails :rental_ends_too_late

  // The other mistakes are reported first.
  expect conversion.record(purchase("p1", "3", late)) fails :repeated_purchase("p1")
  expect conversion.record(purchase("p2", "A", late)) fails :unknown_episode("A")

  expect conversion.readers() == ["ann"] and conversion.purchases_of("ann").size == 1
  conversion.record(purchase("p2", "3", :rented_until(last_moment)))
}

test "each purchase of a withdrawn episode has its own refund" {
  statement = converted([
    purchase("p1", "4", :owned, paid: 5, promotional: 0),
    purchase("p2", "1", :owned),
    purchase("p3", "4", :owned, paid: 0, promotional: 5),
  ]).statement("ann")

  expect statement.refunds.map(refund => (refund.purchase, refund.coins.paid))
    == [("p1", 5), ("p3", 0)]
}

test "a brief statement grows with each purchase, in the map's order" {
  policy = Policy { ..plain_policy(), grant_at_percent: 90 }
  var conversion = converted([], policy, example.map())
  expect briefly_listed(conversion).is_empty()

  conversion.record(purchase("p3", "3", :owned))
  expect briefly_listed(conversion) == ["C"]

  conversion.record(purchase("p1", "1", :owned, paid: 10, promotional: 0))
  expect briefly_listed(conversion) == ["A", "B", "C"]
  expect conversion.brief_statement("ann") == conversion.statement("ann")
}

test "a brief statement doesn't lock a rented passage, though no word of its episode is owned" {
  conversion = converted([
    purchase("p1", "2", :rented_until(day(20))),
    purchase("p2", "3", :rented_until(day(10))),
  ])

  // The second rental had ended by the recut.
  expect briefly_listed(conversion) == ["B"]
  expect readable(conversion.brief_statement("ann"), day(20) - 1us) == ["island"]
  expect readable(conversion.brief_statement("ann"), day(20)).is_empty()
}

test "a brief statement doesn't lock a rented new episode, even one that's all new text" {
  var map = serial()
  for edit listing in map.episodes { listing.rental_price = 4 }
  var conversion = converted([], map: map)
  new_episode = each(NewId("B"), NewId("D"))
  conversion.record_sale(sale("s1", "ann", new_episode, :rented_until(day(20)), paid: 4))

  expect briefly_listed(conversion) == [new_episode]
  expect conversion.brief_statement("ann").episodes[0].outcome is :quoted(quote)
    and quote.rented_until == day(20)
}

test "a tenth of 9 paid coins and 1 promotional comes back as one of each, or as none" {
  first = purchase("p1", "1", :owned, paid: 9, promotional: 1)
  expect refunded(trimmed_serial(), [first], :up) == [(1, 1)]
  expect refunded(trimmed_serial(), [first], :down) == [(0, 0)]

  // A later purchase completes a coin of each kind, and leaves the first refund as it was.
  second = purchase("p2", "2", :owned, paid: 1, promotional: 9)
  expect refunded(trimmed_serial(), [first, second], :down) == [(0, 0), (1, 1)]
}

test "a tenth of 100 nine-coin episodes is 90 coins, even when rounding down" {
  expect refunded(trimmed_serial(), buying_each(100, paid: 9), :down)
    == all_paid(List.filled_by(100, at => if at % 10 == 0 { 0 } else { 1 }))
}

test "a tenth of 100 one-coin episodes is 10 coins, even when rounding up" {
  expect refunded(trimmed_serial(), buying_each(100, paid: 1), :up)
    == all_paid(List.filled_by(100, at => if at % 10 == 0 { 1 } else { 0 }))
}

test "a running total leaves out ended rentals and other readers" {
  purchases = [
    purchase("p1", "1", :owned, paid: 5, promotional: 0),
    purchase("p2", "1", :owned, paid: 5, promotional: 0, reader: "bo"),
    purchase("p3", "2", :rented_until(day(10)), paid: 9, promotional: 0),
    purchase("p4", "3", :rented_until(day(12)), paid: 5, promotional: 0),
  ]

  conversion = converted(purchases, map: trimmed_serial())
  expect conversion.statement("ann").refunds.map(refund => (refund.purchase, refund.coins.paid))
    == [("p1", 0), ("p4", 1)]
  expect conversion.statement("bo").refunds.map(refund => (refund.purchase, refund.coins.paid))
    == [("p2", 0)]
}

test "a half, a third and a sixth make one coin" {
  map = serial_losing([2, 3, 6].map(whole => Share { part: 1, whole }))
  expect refunded(map, buying_each(3, paid: 1), :down) == all_paid([0, 0, 1])
  expect refunded(map, buying_each(3, paid: 1), :up) == all_paid([1, 0, 0])
}

test "a running total may outgrow 64 bits" {
  purchases =
    ["p1", "p2", "p3"].map(id => purchase(PurchaseId(id), "1", :owned, Int.max_value(), 0))
  expect refunded(serial_losing([Share { part: 1, whole: 2 }]), purchases, :down)
    == all_paid([4611686018427387903, 4611686018427387904, 4611686018427387903])
}
