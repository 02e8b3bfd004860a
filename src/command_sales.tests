// What the command prints of rental prices, and with --sales.
import json
import server/scenarios { CommandResult, run_command, write_file }
import ./coins { Coins }
import ./command { lines_of, one_line, refusal, statements_in, with_example, write_records }
import ./editions { Listing }
import ./example { until }
import ./sample { charges, sale }
import ./standings { Quote }

fn run_with_sales() -> CommandResult { run_command("map policy purchases --sales sales") }

fn charges_in(result: CommandResult) -> List<(Int, Int, Int)> {
  statements_in(result).flat_map(charges)
}

test "a quote has a rental price only if its episode does, lowered for owned words" with scenarios {
  ann = `
    {"reader":"ann","episodes":[
      {"episode":"A","words":600,"owned_words":600,"outcome":"granted"},
      {"episode":"B","words":1400,"owned_words":400,"outcome":
        {"quoted":{"price":10,"rental_price":5,"kept":[{"passage":"wreck","tenure":"owned"}]}}},
      {"episode":"C","words":800,"owned_words":750,"outcome":"granted"}],
     "refunds":[
       {"purchase":"p3","withdrawn":{"part":250,"whole":1000},"coins":{"paid":2,"promotional":1}}]}
    `

  bo = `
    {"reader":"bo","episodes":[
      {"episode":"A","words":600,"owned_words":0,"outcome":{"quoted":{"price":6,"kept":[]}}},
      {"episode":"B","words":1400,"owned_words":0,"outcome":{"quoted":{"price":14,"rental_price":7,
        "kept":[{"passage":"island","tenure":{"rented_until":"2027-02-03T00:00:00.000Z"}}]}}},
      {"episode":"C","words":800,"owned_words":0,"outcome":
        {"quoted":{"price":8,"rental_price":4,"kept":[]}}}],
     "refunds":[]}
    `

  with_example(() => {
    write_file("map", json.encode(example.map_with_rentals()))
    expect run_command("map policy purchases")
      == CommandResult { stdout: one_line(ann) + one_line(bo) }
  })
}

test "a sale shows in its reader's statement, after the refunds" with scenarios {
  (sales, overpaid) = each(
    (lines_of([sale("s1", "ann", "B", :owned, paid: 10)]), `{"paid":0,"promotional":0}`),
    (example.sales_json, `{"paid":2,"promotional":2}`),
  )

  ann = `
    {"reader":"ann","episodes":[
      {"episode":"A","words":600,"owned_words":600,"outcome":"granted"},
      {"episode":"B","words":1400,"owned_words":400,"outcome":"bought"},
      {"episode":"C","words":800,"owned_words":750,"outcome":"granted"}],
     "refunds":[
       {"purchase":"p3","withdrawn":{"part":250,"whole":1000},"coins":{"paid":2,"promotional":1}}],
     "sales":[{"sale":"s1","due":10,"overpaid":OVERPAID}]}
    `

  bo = example.statements_json.lines()[1]
  expected = CommandResult { stdout: one_line(ann.replace("OVERPAID", overpaid)) + one_line(bo) }
  with_example(() => {
    write_file("sales", sales)
    expect run_with_sales() == expected
    expect run_command("map policy --sales sales", input: example.purchases_json) == expected
  })
}

test "a price cut changes quotes, and just the sales that have no list price" with scenarios {
  (sold, receipt) = each(
    (
      `{"id":"s1","reader":"cy","new_episode":"B","tenure":"owned","list_price":14,"spent":{"paid":14,"promotional":0}}`,
      `{"sale":"s1","due":14,"overpaid":{"paid":0,"promotional":0}}`,
    ),
    (
      `{"id":"s1","reader":"cy","new_episode":"B","tenure":"owned","list_price":null,"spent":{"paid":14,"promotional":0}}`,
      `{"sale":"s1","due":7,"overpaid":{"paid":7,"promotional":0}}`,
    ),
    (
      `{"id":"s1","reader":"cy","new_episode":"B","tenure":"owned","spent":{"paid":14,"promotional":0}}`,
      `{"sale":"s1","due":7,"overpaid":{"paid":7,"promotional":0}}`,
    ),
  )

  with_example(() => {
    write_file("map", json.encode(example.map_with([Listing { id: "B", price: 7 }])))
    write_file("sales", sold)
    result = run_with_sales()
    expect statements_in(result)[1].episodes[1].outcome is :quoted(Quote { price: 7, .. })
    expect result.stdout.lines()[2].ends_with("\"sales\":[{receipt}]}")
  })
}

test "a sale's list price is lowered for owned words, whatever the map's is now" with scenarios {
  (list_price, charge) = each(
    (Coins(14), (10, 2, 2)),
    (0, (0, 12, 2)),
    (9223372036854775807, (6588122883467697005, 0, 0)),
  )

  with_example(() => {
    write_file("map", json.encode(example.map_with([Listing { id: "B", price: 20 }])))
    write_records("sales", [sale("s1", "ann", "B", :owned, paid: 12, promotional: 2, list_price)])
    expect charges_in(run_with_sales()) == [charge]
  })
}

test "a rental with a list price is accepted once its episode can't be rented" with scenarios {
  unpriced = each(
    `{"id":"s2","reader":"ann","new_episode":"B","tenure":{"rented_until":"2027-02-10T00:00:00Z"},"spent":{"paid":7,"promotional":0}}`,
    `{"id":"s2","reader":"ann","new_episode":"B","tenure":{"rented_until":"2027-02-10T00:00:00Z"},"list_price":null,"spent":{"paid":7,"promotional":0}}`,
  )

  with_example(() => {
    write_records("sales", [sale("s2", "ann", "B", until(10), paid: 7, list_price: 7)])
    result = run_with_sales()
    expect charges_in(result) == [(5, 2, 0)]
    expect result.stdout.contains(
      `{"quoted":{"price":10,"kept":[{"passage":"wreck","tenure":"owned"}],"rented_until":"2027-02-10T00:00:00.000Z"}}`
    )

    write_file("sales", unpriced)
    expect run_with_sales() == refusal("line 1 of the sales: new episode B has no rental price")
    write_records("sales", [sale("s2", "ann", "B", until(1), paid: 7, list_price: 7)])
    expect run_with_sales() == refusal("line 1 of the sales: a rental must end after the recut")
  })
}
