// These tests run the real main on a simulated machine.
import system { FakeDisk }
import server/scenarios { CommandResult, run_command, write_file }
import ./command { refusal, statements_in, with_example }
import ./conversion { Statement }
import ./example
import ./purchases { PurchaseId }
import ./sample { charges }
import ./standings { Quote }

const bought =
  `{"id":"p","reader":"ann","episode":"3","tenure":"owned","spent":{"paid":3,"promotional":0}}`

const sold = `{"id":"s1","reader":"ann","new_episode":"B","tenure":"owned","spent":{"paid":10,"promotional":0}}`

test "readers come in order of first appearance, and their ids are compared exactly"
    with scenarios {
  readers = ["bo", "ann", "Ann", "ann ", "", "ann", "bo"]
  var input = ""
  for at, reader in readers {
    input.add(bought.replace(`"p"`, "\"{at}\"").replace("ann", reader) + "\n")
  }

  with_example(() => {
    statements =
      run_command("map policy", input).stdout.lines().map(line => json.decode<Statement>(line))
    expect statements.map(statement => (statement.reader, statement.refunds.size))
      == [("bo", 2), ("ann", 2), ("Ann", 1), ("ann ", 1), ("", 1)]
  })
}

test "the command gives the library's statements, whatever the ids, times and coins" (
  drawn_purchases: List<Purchase>,
  policy: Policy,
) with scenarios {
  map = example.map()
  var conversion = Conversion(Recut(map), policy), input = "", refused_input: Text? = none
  for at, drawn in drawn_purchases {
    purchase = Purchase {
      ..drawn,
      id: PurchaseId("{at} {drawn.id}"),
      episode: map.passages[drawn.spent.paid % map.passages.size].from,
    }

    line = "{json.encode(purchase)}\n"
    conversion.record(purchase) catch :rental_ends_too_late {
      refused_input = input + line
      continue
    }

    input.add(line)
  }

  with_example(() => {
    write_file("policy", json.encode(policy))
    result = run_command("map policy", input)
    expect result.exit_code == 0
    expect result.stdout.lines().map(line => json.decode_strict<Statement>(line))
      == conversion.readers().map(reader => conversion.statement(reader))
    if refused_input is some(refused) {
      expect run_command("map policy", input: refused) == refusal(
        "line {refused.lines().size} of the purchases: a rental must end by the end of 9999 in UTC"
      )
    }
  })
}

test "a rental's end is printed as the same moment, and never a later one" with scenarios {
  (given, printed) = each(
    ("2027-02-03T00:00:00+09:00", "2027-02-02T15:00:00.000Z"),
    ("2027-02-01T00:00:00.000001Z", "2027-02-01T00:00:00.000001Z"),
    ("2027-02-03T00:00:00.9999999Z", "2027-02-03T00:00:00.999999Z"),
    ("9999-12-31T23:59:59Z", "9999-12-31T23:59:59.000Z"),
    ("9999-12-31T15:59:59-08:00", "9999-12-31T23:59:59.000Z"),
    ("9999-12-31T23:59:59.999999Z", "9999-12-31T23:59:59.999999Z"),
    ("9999-12-31T23:59:59.9999999Z", "9999-12-31T23:59:59.999999Z"),
  )

  with_example(() => {
    rented = bought.replace(`"owned"`, `{"rented_until":"END"}`.replace("END", given))
    expect run_command("map policy", input: rented).stdout
      .contains(`[{"passage":"sail","tenure":{"rented_until":"END"}}]`.replace("END", printed))
  })
}

test "a rental that ends after 9999 in UTC is refused, and no statement is printed" with scenarios {
  end = each(
    "9999-12-31T16:00:00-08:00",
    "9999-12-31T23:59:59-08:00",
    "9999-12-31T23:59:60Z",
    "+010000-01-01T00:00:00Z",
  )

  with_example(() => {
    rented =
      bought.replace(`"p"`, `"q"`).replace(`"owned"`, `{"rented_until":"END"}`.replace("END", end))
    expect run_command("map policy", input: "{bought}\n{rented}\n")
      == refusal("line 2 of the purchases: a rental must end by the end of 9999 in UTC")
  })
}

test "each choice in the policy's file is followed" with scenarios {
  with_example(() => {
    rented = bought.replace(`"owned"`, `{"rented_until":"2027-02-03T00:00:00Z"}`)
    write_file("policy", `{"effective_at":"2027-02-01T00:00:00Z"}`)
    plain = run_command("map policy", input: rented).stdout
    expect plain.contains(`"rented_until"`) and plain.contains(`"coins":{"paid":0,`)

    write_file(
      "policy",
      `{"effective_at":"2027-02-01T00:00:00Z","grant_at_percent":90,"rentals":"upgrade","refund_rounding":"up"}`,
    )
    generous = run_command("map policy", input: rented).stdout
    expect generous.contains(`"granted"`) and generous.contains(`"coins":{"paid":1,`)
  })
}

test "by default, an episode that lacks one word isn't granted" with scenarios {
  with_example(() => {
    write_file("map", example.map_json.replace(`"added_words": 50`, `"added_words": 1`))
    write_file("policy", `{"effective_at":"2027-02-01T00:00:00Z"}`)
    expect run_command("map policy", input: bought).stdout
      .contains(`"words":751,"owned_words":750,"outcome":{"quoted":`)
  })
}

test "a bad purchase is reported with its line, and no statement is printed" with scenarios {
  (second, message) = each(
    (bought, "purchase p is listed twice"),
    (
      bought.replace(`"p"`, `"q"`).replace(`"3"`, `"C"`),
      "the map has no passage from old episode C",
    ),
    (bought.replace(`"tenure":"owned",`, ""), `"tenure": is needed`),
    (
      bought.replace(`"tenure"`, `"tenure":{"rented_until":"2027-02-03T00:00:00Z"},"tenure"`),
      `"tenure": appears twice`,
    ),
    (bought.replace(`,"promotional":0`, ""), `"spent.promotional": is needed`),
    (bought.replace(`"id"`, `"until":1,"id"`), "the name at column 2 isn't allowed here"),
    (
      bought.replace(`"owned"`, `{"rented_until":"+275760-09-13T00:00:00Z"}`),
      `"tenure.rented_until": must be a date and time, such as 2026-01-02T03:04:05Z`,
    ),
    (bought.replace(":3", ":1.5"), `"spent.paid": must be a whole number`),
    (bought.replace(":3", ":-1"), `"spent.paid": must be at least 0`),
  )

  with_example(() => {
    expect run_command(
      each("map policy", "map policy --reader bo", "map policy --brief"),
      input: "{bought}\n\n{second}\n",
    ) == refusal("line 3 of the purchases: {message}")
  })
}

test "a misspelled field in a purchase isn't blamed on line 1" with scenarios {
  with_example(() => {
    expect run_command("map policy", input: "\n\n{bought.replace("paid", "payd")}\n")
      == refusal(`line 3 of the purchases: "spent": payd isn't allowed here. Did you mean paid?`)
  })
}

test "wherever a purchase is damaged, just its own line is named" with scenarios {
  // With empty ids, the record has no byte that it can do without.
  whole = bought.replace(`"p"`, `""`).replace("ann", "")
  at = each(0..whole.size)
  with_example(() => {
    result = run_command("map policy", input: "{bought}\n\n{whole[..at]}{whole[at + 1..]}\n")
    expect result.exit_code == 1 and result.stdout == ""
    expect result.stderr.starts_with("recut: line 3 of the purchases: ")
    expect result.stderr.count("line") == 1
  })
}

test "a bad map is refused" with scenarios {
  (right, wrong, message) = each(
    (`"id": "wreck"`, `"id": "storm"`, "passage storm is listed twice"),
    (`"moved_to": "A"`, `"moved_to": "Z"`, "passage storm moves to Z, which isn't a new episode"),
    (`, "fate": "withdrawn"`, "", `"passages[3].fate": is needed`),
    (`"id": "B"`, `"id": "A"`, "new episode A is listed twice"),
    (`"moved_to": "A"`, `"moved_to": "B"`, "new episode A has no text"),
    ("600", "9223372036854775807", "an episode has more words than a 64-bit number can count"),
    (
      "added_words",
      "added_word",
      `"episodes[2]": line 12: added_word isn't allowed here. Did you mean added_words?`,
    ),
    ("600", "0", `"passages[0].words": must be at least 1`),
    (
      `"price": 6`,
      `"price": 6, "rental_price": -1`,
      `"episodes[0].rental_price": must be at least 0`,
    ),
  )

  with_example(() => {
    write_file("map", example.map_json.replace(right, wrong))
    expect run_command(each("map policy purchases", "map policy purchases --brief"))
      == refusal("the map: {message}")
  })
}

test "a policy with a misspelled choice, or that grants everything, is refused" with scenarios {
  with_example(() => {
    write_file("policy", example.policy_json.replace("percent", "per_cent"))
    expect run_command("map policy purchases") == refusal(
      "the policy: line 1: grant_at_per_cent isn't allowed here. Did you mean grant_at_percent?"
    )
    write_file("policy", example.policy_json.replace("90", "0"))
    expect run_command("map policy purchases")
      == refusal(`the policy: "grant_at_percent": must be 1 to 100`)
  })
}

// A default would give text away for nothing, revive ended rentals or shrink a refund.
test "a price, the recut's moment and the paid coins can't be left out" with scenarios {
  with_example(() => {
    expect run_command("map policy", input: bought.replace(`"paid":3,`, ""))
      == refusal(`line 1 of the purchases: "spent.paid": is needed`)
    write_file("policy", `{}`)
    expect run_command("map policy purchases") == refusal(`the policy: "effective_at": is needed`)
    write_file("map", example.map_json.replace(`, "price": 6`, ""))
    expect run_command("map policy purchases") == refusal(`the map: "episodes[0].price": is needed`)
  })
}

test "a quote has a rental price only if its episode does, lowered for owned words" with scenarios {
  with_example(() => {
    write_file("map", json.encode(example.map_with_rentals()))
    expect run_command("map policy purchases") == CommandResult {
      stdout: example.statements_json
        .replace(`"price":10,`, `"price":10,"rental_price":5,`)
        .replace(`"price":14,`, `"price":14,"rental_price":7,`)
        .replace(`"price":8,`, `"price":8,"rental_price":4,`),
    }
  })
}

test "a sale shows in its reader's statement, after the refunds" with scenarios {
  (sales, overpaid) =
    each((sold, `{"paid":0,"promotional":0}`), (example.sales_json, `{"paid":2,"promotional":2}`))

  expected = CommandResult {
    stdout: example.statements_json
      .replace(`{"quoted":{"price":10,"kept":[{"passage":"wreck","tenure":"owned"}]}}`, `"bought"`)
      .replace(
        `"promotional":1}}]`,
        `"promotional":1}}],"sales":[{"sale":"s1","due":10,"overpaid":BACK}]`,
      )
      .replace("BACK", overpaid),
  }

  with_example(() => {
    write_file("sales", sales)
    expect run_command("map policy purchases --sales sales") == expected
    expect run_command("map policy --sales sales", input: example.purchases_json) == expected
  })
}

test "a file with no sales changes nothing" with scenarios {
  with_example(() => {
    write_file("sales", each("", "\n \r\n"))
    expect run_command("map policy purchases --sales sales")
      == CommandResult { stdout: example.statements_json }
  })
}

test "the command gives the library's statements, whatever the sales" (
  drawn_sales: List<Sale>,
  policy: Policy,
) with scenarios {
  map = example.map_with_rentals()
  var conversion = Conversion(Recut(map), policy)
  var input = ""
  var first_refusal: (Text, CommandResult)? = none
  for line in example.purchases_json.lines() { conversion.record(json.decode<Purchase>(line)) }

  for at, drawn in drawn_sales {
    sale = Sale {
      ..drawn,
      id: PurchaseId("{at} {drawn.id}"),
      reader: if at % 2 == 0 { drawn.reader } else { "ann" },
      new_episode: map.episodes[drawn.spent.paid % map.episodes.size].id,
    }

    line = "{json.encode(sale)}\n"
    conversion.record_sale(sale) catch e {
      first_refusal = first_refusal
        else (input + line, refusal("line {input.lines().size + 1} of the sales: {e}"))
      continue
    }

    input.add(line)
  }

  with_example(() => {
    write_file("map", json.encode(example.map_with_rentals()))
    write_file("policy", json.encode(policy))
    write_file("sales", input)
    result = run_command("map policy purchases --sales sales")
    expect result.exit_code == 0
    expect result.stdout.lines().map(line => json.decode_strict<Statement>(line))
      == conversion.readers().map(reader => conversion.statement(reader))
    expect run_command("map policy purchases --sales sales --brief").stdout
        .lines()
        .map(line => json.decode_strict<Statement>(line))
      == conversion.readers().map(reader => conversion.brief_statement(reader))
    if first_refusal is some((refused, expected)) {
      write_file("sales", refused)
      expect run_command("map policy purchases --sales sales") == expected
    }
  })
}

fn rental_of(episode: Str, end: Str) -> Text {
  sold
    .replace("s1", "s2")
    .replace("B", episode)
    .replace(`"owned"`, `{"rented_until":"END"}`.replace("END", end))
}

test "a bad sale is reported with its line, and no statement is printed" with scenarios {
  (second, message) = each(
    (sold.replace("s1", "p1"), "a purchase or a sale already has the id p1"),
    (sold, "a purchase or a sale already has the id s1"),
    (sold.replace("s1", "s2").replace("B", "1"), "the map has no new episode 1"),
    (rental_of("B", "9999-12-31T23:59:59-08:00"), "a rental must end by the end of 9999 in UTC"),
    (rental_of("B", "2027-02-01T00:00:00Z"), "a rental must end after the recut"),
    (rental_of("A", "2027-02-10T00:00:00Z"), "new episode A has no rental price"),
    (
      sold.replace("s1", "s2").replace("new_episode", "episode"),
      "the name at column 27 isn't allowed here. Did you mean new_episode?",
    ),
    (sold.replace(`"tenure":"owned",`, ""), `"tenure": is needed`),
    (sold.replace(":10", ":-1"), `"spent.paid": must be at least 0`),
  )

  with_example(() => {
    write_file("map", json.encode(example.map_with_rentals()))
    write_file("sales", "{sold}\n{second}\n")
    expect run_command(
      each(
        "map policy purchases --sales sales",
        "map policy purchases --sales sales --reader bo",
        "map policy purchases --sales sales --brief",
      )
    ) == refusal("line 2 of the sales: {message}")
  })
}

// Gives a sale a `list_price`.
fn listed_at(price: Str, sale: Str) -> Text {
  sale.replace(`"spent"`, "\"list_price\":{price},\"spent\"")
}

test "a price cut changes quotes, and just the sales that have no list price" with scenarios {
  unlisted = sold.replace("ann", "cy").replace(":10", ":14")
  (sale, receipt) = each(
    (listed_at("14", unlisted), `{"sale":"s1","due":14,"overpaid":{"paid":0,"promotional":0}}`),
    (listed_at("null", unlisted), `{"sale":"s1","due":7,"overpaid":{"paid":7,"promotional":0}}`),
    (unlisted, `{"sale":"s1","due":7,"overpaid":{"paid":7,"promotional":0}}`),
  )

  with_example(() => {
    write_file("map", example.map_json.replace(`"price": 14`, `"price": 7`))
    write_file("sales", sale)
    result = run_command("map policy purchases --sales sales")
    expect result.exit_code == 0
    expect result.stdout.lines()[2].ends_with("\"sales\":[{receipt}]}")
    expect json.decode<Statement>(result.stdout.lines()[1]).episodes[1].outcome
      is :quoted(Quote { price: 7, .. })
  })
}

test "a sale's list price is lowered for owned words, whatever the map's is now" with scenarios {
  (list_price, charge) = each(
    ("14", (10, 2, 2)),
    ("0", (0, 12, 2)),
    ("9223372036854775807", (6588122883467697005, 0, 0)),
  )

  with_example(() => {
    write_file("map", example.map_json.replace(`"price": 14`, `"price": 20`))
    write_file("sales", listed_at(list_price, example.sales_json))
    expect statements_in(run_command("map policy purchases --sales sales")).flat_map(charges)
      == [charge]
  })
}

test "a negative list price is refused" with scenarios {
  with_example(() => {
    write_file("sales", listed_at("-1", sold))
    expect run_command("map policy purchases --sales sales")
      == refusal(`line 1 of the sales: "list_price": must be at least 0`)
  })
}

test "a rental with a list price is accepted once its episode can't be rented" with scenarios {
  rental = rental_of("B", "2027-02-10T00:00:00Z").replace(":10,", ":7,")
  with_example(() => {
    write_file("sales", listed_at("7", rental))
    result = run_command("map policy purchases --sales sales")
    expect statements_in(result).flat_map(charges) == [(5, 2, 0)]
    expect result.stdout.contains(
      `{"quoted":{"price":10,"kept":[{"passage":"wreck","tenure":"owned"}],"rented_until":"2027-02-10T00:00:00.000Z"}}`
    )

    write_file("sales", each(rental, listed_at("null", rental)))
    expect run_command("map policy purchases --sales sales")
      == refusal("line 1 of the sales: new episode B has no rental price")
    write_file("sales", listed_at("7", rental.replace("02-10", "02-01")))
    expect run_command("map policy purchases --sales sales")
      == refusal("line 1 of the sales: a rental must end after the recut")
  })
}

test "records may follow a byte-order mark, end in CR LF and lack a last line ending"
    with scenarios {
  input = "\u{feff}{example.purchases_json.lines().join("\r\n")}"
  with_example(() => {
    write_file("purchases", input)
    expect run_command(each("map policy purchases", "map policy"), input)
      == CommandResult { stdout: example.statements_json }
  })
}

// Reads a long file, and calls `meanwhile` with it and the number of each line that's handled.
fn read_long_file(meanwhile: fn(io.File, Int) fails io.Error) {
  io.save("long", "{"a".repeat(999)}\n".repeat(1000))
  file = io.open_to_write("long")
  read_lines("sales", "long", (number, _) => meanwhile(file, number) catch e { panic("{e}") })
}

// Reading on would stop at the old size, and so lose the last line.
test "a line that's put in further on is noticed"
    with Fs, Disk, FileInfo, FileControl = FakeDisk.new() {
  expect read_long_file((file, number) => if number == 1 {
    file.write_at(999_000, "{"b".repeat(999)}\n{"a".repeat(999)}\n")
  }) fails Changed { input: "sales" }
}

test "a change that's read and then undone is noticed"
    with Fs, Disk, FileInfo, FileControl = FakeDisk.new() {
  expect read_long_file(
    (file, number) => file.write_at(999_000, if number < 1000 { "b" } else { "a" })
  ) fails Changed { input: "sales" }
}
