// These tests run the real main on a simulated machine.
import system { FakeDisk }
import server/scenarios { CommandResult, run_command, write_file }
import ./command { refusal, statements_in, with_example }
import ./conversion { Statement }
import ./example
import ./purchases { PurchaseId }
import ./sample { charges }
import ./standings { Quote }

const bought =
  `{"id":"p","reader":"ann","episode":"3","tenure":"owned","spent":{"paid":3,"promotional":0}}`

const sold = `{"id":"s1","reader":"ann","new_episode":"B","tenure":"owned","spent":{"paid":10,"promotional":0}}`

test "readers come in order of first appearance, and their ids are compared exactly"
    with scenarios {
  readers = ["bo", "ann", "Ann", "ann ", "", "ann", "bo"]
  var input = ""
  for at, reader in readers {
    input.add(bought.replace(`"p"`, "\"{at}\"").replace("ann", reader) + "\n")
  }

  with_example(() => {
    statements =
      run_command("map policy", input).stdout.lines().map(line => json.decode<Statement>(line))
    expect statements.map(statement => (statement.reader, statement.refunds.size))
      == [("bo", 2), ("ann", 2), ("Ann", 1), ("ann ", 1), ("", 1)]
  })
}

test "the command gives the library's statements, whatever the ids, times and coins" (
  drawn_purchases: List<Purchase>,
  policy: Policy,
) with scenarios {
  map = example.map()
  var conversion = Conversion(Recut(map), policy), input = "", refused_input: Text? = none
  for at, drawn in drawn_purchases {
    purchase = Purchase {
      ..drawn,
      id: PurchaseId("{at} {drawn.id}"),
      episode: map.passages[drawn.spent.paid % map.passages.size].from,
    }

    line = "{json.encode(purchase)}\n"
    conversion.record(purchase) catch :rental_ends_too_late {
      refused_input = input + line
      continue
    }

    input.add(line)
  }

  with_example(() => {
    write_file("policy", json.encode(policy))
    result = run_command("map policy", input)
    expect result.exit_code == 0
    expect result.stdout.lines().map(line => json.decode_strict<Statement>(line))
      == conversion.readers().map(reader => conversion.statement(reader))
    if refused_input is some(refused) {
      expect run_command("map policy", input: refused) == refusal(
        "line {refused.lines().size} of the purchases: a rental must end by the end of 9999 in UTC"
      )
    }
  })
}

test "a quote has a rental price only if its episode does, lowered for owned words" with scenarios {
  with_example(() => {
    write_file("map", json.encode(example.map_with_rentals()))
    expect run_command("map policy purchases") == CommandResult {
      stdout: example.statements_json
        .replace(`"price":10,`, `"price":10,"rental_price":5,`)
        .replace(`"price":14,`, `"price":14,"rental_price":7,`)
        .replace(`"price":8,`, `"price":8,"rental_price":4,`),
    }
  })
}

test "a sale shows in its reader's statement, after the refunds" with scenarios {
  (sales, overpaid) =
    each((sold, `{"paid":0,"promotional":0}`), (example.sales_json, `{"paid":2,"promotional":2}`))

  expected = CommandResult {
    stdout: example.statements_json
      .replace(`{"quoted":{"price":10,"kept":[{"passage":"wreck","tenure":"owned"}]}}`, `"bought"`)
      .replace(
        `"promotional":1}}]`,
        `"promotional":1}}],"sales":[{"sale":"s1","due":10,"overpaid":BACK}]`,
      )
      .replace("BACK", overpaid),
  }

  with_example(() => {
    write_file("sales", sales)
    expect run_command("map policy purchases --sales sales") == expected
    expect run_command("map policy --sales sales", input: example.purchases_json) == expected
  })
}

test "the command gives the library's statements, whatever the sales" (
  drawn_sales: List<Sale>,
  policy: Policy,
) with scenarios {
  map = example.map_with_rentals()
  var conversion = Conversion(Recut(map), policy)
  var input = ""
  var first_refusal: (Text, CommandResult)? = none
  for line in example.purchases_json.lines() { conversion.record(json.decode<Purchase>(line)) }

  for at, drawn in drawn_sales {
    sale = Sale {
      ..drawn,
      id: PurchaseId("{at} {drawn.id}"),
      reader: if at % 2 == 0 { drawn.reader } else { "ann" },
      new_episode: map.episodes[drawn.spent.paid % map.episodes.size].id,
    }

    line = "{json.encode(sale)}\n"
    conversion.record_sale(sale) catch e {
      first_refusal = first_refusal
        else (input + line, refusal("line {input.lines().size + 1} of the sales: {e}"))
      continue
    }

    input.add(line)
  }

  with_example(() => {
    write_file("map", json.encode(example.map_with_rentals()))
    write_file("policy", json.encode(policy))
    write_file("sales", input)
    result = run_command("map policy purchases --sales sales")
    expect result.exit_code == 0
    expect result.stdout.lines().map(line => json.decode_strict<Statement>(line))
      == conversion.readers().map(reader => conversion.statement(reader))
    expect run_command("map policy purchases --sales sales --brief").stdout
        .lines()
        .map(line => json.decode_strict<Statement>(line))
      == conversion.readers().map(reader => conversion.brief_statement(reader))
    if first_refusal is some((refused, expected)) {
      write_file("sales", refused)
      expect run_command("map policy purchases --sales sales") == expected
    }
  })
}

fn rental_of(episode: Str, end: Str) -> Text {
  sold
    .replace("s1", "s2")
    .replace("B", episode)
    .replace(`"owned"`, `{"rented_until":"END"}`.replace("END", end))
}

// Gives a sale a `list_price`.
fn listed_at(price: Str, sale: Str) -> Text {
  sale.replace(`"spent"`, "\"list_price\":{price},\"spent\"")
}

test "a price cut changes quotes, and just the sales that have no list price" with scenarios {
  unlisted = sold.replace("ann", "cy").replace(":10", ":14")
  (sale, receipt) = each(
    (listed_at("14", unlisted), `{"sale":"s1","due":14,"overpaid":{"paid":0,"promotional":0}}`),
    (listed_at("null", unlisted), `{"sale":"s1","due":7,"overpaid":{"paid":7,"promotional":0}}`),
    (unlisted, `{"sale":"s1","due":7,"overpaid":{"paid":7,"promotional":0}}`),
  )

  with_example(() => {
    write_file("map", example.map_json.replace(`"price": 14`, `"price": 7`))
    write_file("sales", sale)
    result = run_command("map policy purchases --sales sales")
    expect result.exit_code == 0
    expect result.stdout.lines()[2].ends_with("\"sales\":[{receipt}]}")
    expect json.decode<Statement>(result.stdout.lines()[1]).episodes[1].outcome
      is :quoted(Quote { price: 7, .. })
  })
}

test "a sale's list price is lowered for owned words, whatever the map's is now" with scenarios {
  (list_price, charge) = each(
    ("14", (10, 2, 2)),
    ("0", (0, 12, 2)),
    ("9223372036854775807", (6588122883467697005, 0, 0)),
  )

  with_example(() => {
    write_file("map", example.map_json.replace(`"price": 14`, `"price": 20`))
    write_file("sales", listed_at(list_price, example.sales_json))
    expect statements_in(run_command("map policy purchases --sales sales")).flat_map(charges)
      == [charge]
  })
}

test "a rental with a list price is accepted once its episode can't be rented" with scenarios {
  rental = rental_of("B", "2027-02-10T00:00:00Z").replace(":10,", ":7,")
  with_example(() => {
    write_file("sales", listed_at("7", rental))
    result = run_command("map policy purchases --sales sales")
    expect statements_in(result).flat_map(charges) == [(5, 2, 0)]
    expect result.stdout.contains(
      `{"quoted":{"price":10,"kept":[{"passage":"wreck","tenure":"owned"}],"rented_until":"2027-02-10T00:00:00.000Z"}}`
    )

    write_file("sales", each(rental, listed_at("null", rental)))
    expect run_command("map policy purchases --sales sales")
      == refusal("line 1 of the sales: new episode B has no rental price")
    write_file("sales", listed_at("7", rental.replace("02-10", "02-01")))
    expect run_command("map policy purchases --sales sales")
      == refusal("line 1 of the sales: a rental must end after the recut")
  })
}

// Reads a long file, and calls `meanwhile` with it and the number of each line that's handled.
fn read_long_file(meanwhile: fn(io.File, Int) fails io.Error) {
  io.save("long", "{"a".repeat(999)}\n".repeat(1000))
  file = io.open_to_write("long")
  read_lines("sales", "long", (number, _) => meanwhile(file, number) catch e { panic("{e}") })
}

// Reading on would stop at the old size, and so lose the last line.
test "a line that's put in further on is noticed"
    with Fs, Disk, FileInfo, FileControl = FakeDisk.new() {
  expect read_long_file((file, number) => if number == 1 {
    file.write_at(999_000, "{"b".repeat(999)}\n{"a".repeat(999)}\n")
  }) fails Changed { input: "sales" }
}

test "a change that's read and then undone is noticed"
    with Fs, Disk, FileInfo, FileControl = FakeDisk.new() {
  expect read_long_file(
    (file, number) => file.write_at(999_000, if number < 1000 { "b" } else { "a" })
  ) fails Changed { input: "sales" }
}
