// What the command prints of rental prices, and with --sales.
import json
import server/scenarios { CommandResult, run_command, write_file }
import ./coins { Coins, Payment }
import ./command { lines_of, one_line, refusal, statements_in, with_example, write_records }
import ./editions { Listing }
import ./example { until }
import ./policy { Policy }
import ./sample { charges, purchase, sale }
import ./standings { Quote }

fn run_with_sales() -> CommandResult { run_command("map policy purchases --sales sales") }

fn charges_in(result: CommandResult) -> List<(Int, Int, Int)> {
  statements_in(result).flat_map(charges)
}

// The price goes into the example's map just as it's written.
fn write_rental_price_of_b(price: Str) {
  write_file(
    "map",
    example.map_json.replace(`"price": 14`, `"price": 14, "rental_price": ` + price),
  )
}

test "a quote has a rental price only if its episode does, lowered for owned words" with scenarios {
  ann = `
    {"reader":"ann","episodes":[
      {"episode":"A","words":600,"owned_words":600,"outcome":"granted"},
      {"episode":"B","words":1400,"owned_words":400,"outcome":
        {"quoted":{"price":10,"rental_price":5,"kept":[{"passage":"wreck","tenure":"owned"}]}}},
      {"episode":"C","words":800,"owned_words":750,"outcome":"granted"}],
     "refunds":[
       {"purchase":"p3","withdrawn":{"part":250,"whole":1000},"coins":{"paid":2,"promotional":1}}]}
    `

  bo = `
    {"reader":"bo","episodes":[
      {"episode":"A","words":600,"owned_words":0,"outcome":{"quoted":{"price":6,"kept":[]}}},
      {"episode":"B","words":1400,"owned_words":0,"outcome":{"quoted":{"price":14,"rental_price":7,
        "kept":[{"passage":"island","tenure":{"rented_until":"2027-02-03T00:00:00.000Z"}}]}}},
      {"episode":"C","words":800,"owned_words":0,"outcome":
        {"quoted":{"price":8,"rental_price":4,"kept":[]}}}],
     "refunds":[]}
    `

  with_example(() => {
    write_file("map", json.encode(example.map_with_rentals()))
    expect run_command("map policy purchases")
      == CommandResult { stdout: one_line(ann) + one_line(bo) }
  })
}

test "a sale shows in its reader's statement, after the refunds" with scenarios {
  (sales, overpaid) = each(
    (lines_of([sale("s1", "ann", "B", :owned, paid: 10)]), `{"paid":0,"promotional":0}`),
    (example.sales_json, `{"paid":2,"promotional":2}`),
  )

  ann = `
    {"reader":"ann","episodes":[
      {"episode":"A","words":600,"owned_words":600,"outcome":"granted"},
      {"episode":"B","words":1400,"owned_words":400,"outcome":"bought"},
      {"episode":"C","words":800,"owned_words":750,"outcome":"granted"}],
     "refunds":[
       {"purchase":"p3","withdrawn":{"part":250,"whole":1000},"coins":{"paid":2,"promotional":1}}],
     "sales":[{"sale":"s1","due":10,"overpaid":OVERPAID}]}
    `

  bo = example.statements_json.lines()[1]
  expected = CommandResult { stdout: one_line(ann.replace("OVERPAID", overpaid)) + one_line(bo) }
  with_example(() => {
    write_file("sales", sales)
    expect run_with_sales() == expected
    expect run_command("map policy --sales sales", input: example.purchases_json) == expected
  })
}

test "a price cut changes quotes, and just the sales that have no list price" with scenarios {
  (sold, receipt) = each(
    (
      `{"id":"s1","reader":"cy","new_episode":"B","tenure":"owned","list_price":14,"spent":{"paid":14,"promotional":0}}`,
      `{"sale":"s1","due":14,"overpaid":{"paid":0,"promotional":0}}`,
    ),
    (
      `{"id":"s1","reader":"cy","new_episode":"B","tenure":"owned","list_price":null,"spent":{"paid":14,"promotional":0}}`,
      `{"sale":"s1","due":7,"overpaid":{"paid":7,"promotional":0}}`,
    ),
    (
      `{"id":"s1","reader":"cy","new_episode":"B","tenure":"owned","spent":{"paid":14,"promotional":0}}`,
      `{"sale":"s1","due":7,"overpaid":{"paid":7,"promotional":0}}`,
    ),
  )

  with_example(() => {
    write_file("map", json.encode(example.map_with([Listing { id: "B", price: 7 }])))
    write_file("sales", sold)
    result = run_with_sales()
    expect statements_in(result)[1].episodes[1].outcome is :quoted(Quote { price: 7, .. })
    expect result.stdout.lines()[2].ends_with("\"sales\":[{receipt}]}")
  })
}

test "a sale's list price is lowered for owned words, whatever the map's is now" with scenarios {
  (list_price, charge) = each(
    (Coins(14), (10, 2, 2)),
    (0, (0, 12, 2)),
    (9223372036854775807, (6588122883467697005, 0, 0)),
  )

  with_example(() => {
    write_file("map", json.encode(example.map_with([Listing { id: "B", price: 20 }])))
    write_records("sales", [sale("s1", "ann", "B", :owned, paid: 12, promotional: 2, list_price)])
    expect charges_in(run_with_sales()) == [charge]
  })
}

test "a rental with a list price is accepted once its episode can't be rented" with scenarios {
  unpriced = each(
    `{"id":"s2","reader":"ann","new_episode":"B","tenure":{"rented_until":"2027-02-10T00:00:00Z"},"spent":{"paid":7,"promotional":0}}`,
    `{"id":"s2","reader":"ann","new_episode":"B","tenure":{"rented_until":"2027-02-10T00:00:00Z"},"list_price":null,"spent":{"paid":7,"promotional":0}}`,
  )

  with_example(() => {
    write_records("sales", [sale("s2", "ann", "B", until(10), paid: 7, list_price: 7)])
    result = run_with_sales()
    expect charges_in(result) == [(5, 2, 0)]
    expect result.stdout.contains(
      `{"quoted":{"price":10,"kept":[{"passage":"wreck","tenure":"owned"}],"rented_until":"2027-02-10T00:00:00.000Z"}}`
    )

    write_file("sales", unpriced)
    expect run_with_sales() == refusal("line 1 of the sales: new episode B has no rental price")
    write_records("sales", [sale("s2", "ann", "B", until(1), paid: 7, list_price: 7)])
    expect run_with_sales() == refusal("line 1 of the sales: a rental must end after the recut")
  })
}

test "a rental price may be more than the price, or 0, and null is the same as none"
    with scenarios {
  with_example(() => {
    write_records("sales", [sale("s1", "ann", "B", until(10), paid: 12, promotional: 4)])
    write_rental_price_of_b("21")
    dear = statements_in(run_with_sales())[0]
    expect dear.episodes[1].outcome is :quoted(Quote { price: 10, rental_price: some(15), .. })
    expect charges(dear) == [(15, 0, 1)]

    write_rental_price_of_b("0")
    free = run_with_sales()
    expect free.stdout.lines()[0].contains(`{"quoted":{"price":10,"rental_price":0,`)
    expect charges_in(free) == [(0, 12, 4)]

    write_rental_price_of_b("null")
    expect run_with_sales() == refusal("line 1 of the sales: new episode B has no rental price")
  })
}

test "old rentals make a new one free only until the first of them ends" with scenarios {
  (end, charge) = each((until(3), (0, 7, 0)), (until(4), (7, 0, 0)))

  // Bo already rents the rest of B until February 3.
  purchases = example.purchases() + [purchase("p4", "1", until(20), reader: "bo")]
  with_example(() => {
    write_rental_price_of_b("7")
    write_records("purchases", purchases)
    write_records("sales", [sale("s1", "bo", "B", end, paid: 7)])
    expect charges_in(run_with_sales()) == [charge]
  })
}

test "an old rental lowers a rental's list price only if it's upgraded" with scenarios {
  with_example(() => {
    write_records("sales", [
      sale("s1", "bo", "B", until(10), paid: 3, promotional: 4, list_price: 21),
    ])
    write_file("policy", json.encode(Policy { ..example.policy(), rentals: :upgrade }))
    upgraded = run_with_sales()
    expect charges_in(upgraded) == [(6, 0, 1)]
    expect upgraded.stdout.lines()[1].contains(
      `{"price":4,"kept":[{"passage":"island","tenure":"owned"}],"rented_until":"2027-02-10T00:00:00.000Z"}`
    )

    write_file("policy", json.encode(Policy { ..example.policy(), rentals: :keep }))
    expect charges_in(run_with_sales()) == [(21, 0, 0)]
  })
}

test "an old and a new episode that share a name aren't related" with scenarios {
  with_example(() => {
    write_file("map", example.map_json.replace(`"A"`, `"3"`))
    write_records("purchases", [purchase("p3", "3", :owned, paid: 8, promotional: 4)])
    expect run_command("map policy purchases").stdout.contains(
      `{"episode":"3","words":600,"owned_words":0,"outcome":{"quoted":{"price":6,"kept":[]}}}`
    )

    write_records("sales", [sale("s1", "ann", "3", :owned, paid: 6)])
    ann = statements_in(run_with_sales())[0]
    expect charges(ann) == [(6, 0, 0)]
    expect ann.refunds.map(refund => (refund.purchase, refund.coins))
      == [("p3", Payment { paid: 2, promotional: 1 })]
  })
}
