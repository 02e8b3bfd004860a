// How the command reads its four inputs, and what it says of a mistake in one.
import json
import server/scenarios { CommandResult, run_command, write_file }
import ./command { refusal, with_example }
import ./example

const good_purchase =
  `{"id":"p","reader":"ann","episode":"3","tenure":"owned","spent":{"paid":3,"promotional":0}}`

const good_sale = `{"id":"s1","reader":"ann","new_episode":"B","tenure":"owned","spent":{"paid":10,"promotional":0}}`

// Ann's rental of old episode 3, whose end goes in just as it's written.
fn rental_until(end: Str) -> Text {
  `{"id":"q","reader":"ann","episode":"3","tenure":{"rented_until":"END"},"spent":{"paid":3,"promotional":0}}`.replace(
    "END",
    end,
  )
}

// All four inputs.

test "only the first input with a mistake is reported" with scenarios {
  places = ["the map", "the policy", "line 1 of the purchases", "line 1 of the sales"]
  with_example(() => {
    for (path, _) in example.inputs { write_file(path, `{`) }
    for at, (path, contents) in example.inputs {
      result = run_command("map policy purchases --sales sales")
      expect result.exit_code == 1 and result.stdout == ""
      expect result.stderr.starts_with("recut: {places[at]}: ") and result.stderr.lines().size == 1
      write_file(path, contents)
    }
  })
}

test "every input may begin with a byte-order mark, and end its lines in CR LF" with scenarios {
  with_example(() => {
    plain = run_command("map policy purchases --sales sales")
    expect plain.exit_code == 0
    for (path, contents) in example.inputs {
      write_file(path, concat(["\u{feff}", contents.replace("\n", "\r\n")]))
    }

    expect run_command("map policy purchases --sales sales") == plain
  })
}

// The map and the policy.

test "a bad map is refused" with scenarios {
  (right, wrong, message) = each(
    (`"id": "wreck"`, `"id": "storm"`, "passage storm is listed twice"),
    (`"moved_to": "A"`, `"moved_to": "Z"`, "passage storm moves to Z, which isn't a new episode"),
    (`, "fate": "withdrawn"`, "", `"passages[3].fate": is needed`),
    (`"id": "B"`, `"id": "A"`, "new episode A is listed twice"),
    (`"moved_to": "A"`, `"moved_to": "B"`, "new episode A has no text"),
    ("600", "9223372036854775807", "an episode has more words than a 64-bit number can count"),
    (
      "added_words",
      "added_word",
      `"episodes[2]": line 12: added_word isn't allowed here. Did you mean added_words?`,
    ),
    ("600", "0", `"passages[0].words": must be at least 1`),
    (
      `"price": 6`,
      `"price": 6, "rental_price": -1`,
      `"episodes[0].rental_price": must be at least 0`,
    ),
  )

  with_example(() => {
    write_file("map", example.map_json.replace(right, wrong))
    expect run_command(each("map policy purchases", "map policy purchases --brief"))
      == refusal("the map: {message}")
  })
}

test "each choice in the policy's file is followed" with scenarios {
  rented = rental_until("2027-02-03T00:00:00Z")
  with_example(() => {
    write_file("policy", `{"effective_at":"2027-02-01T00:00:00Z"}`)
    plain = run_command("map policy", input: rented).stdout
    expect plain.contains(`"rented_until"`) and plain.contains(`"coins":{"paid":0,`)

    write_file(
      "policy",
      `
        {"effective_at":"2027-02-01T00:00:00Z","grant_at_percent":90,
         "rentals":"upgrade","refund_rounding":"up"}
        `,
    )
    generous = run_command("map policy", input: rented).stdout
    expect generous.contains(`"granted"`) and generous.contains(`"coins":{"paid":1,`)
  })
}

test "by default, an episode that lacks one word isn't granted" with scenarios {
  with_example(() => {
    write_file("map", example.map_json.replace(`"added_words": 50`, `"added_words": 1`))
    write_file("policy", `{"effective_at":"2027-02-01T00:00:00Z"}`)
    expect run_command("map policy", input: good_purchase).stdout
      .contains(`"words":751,"owned_words":750,"outcome":{"quoted":`)
  })
}

test "a policy with a misspelled choice, or that grants everything, is refused" with scenarios {
  with_example(() => {
    write_file("policy", `{"effective_at":"2027-02-01T00:00:00Z","grant_at_per_cent":90}`)
    expect run_command("map policy purchases") == refusal(
      "the policy: line 1: grant_at_per_cent isn't allowed here. Did you mean grant_at_percent?"
    )
    write_file("policy", `{"effective_at":"2027-02-01T00:00:00Z","grant_at_percent":0}`)
    expect run_command("map policy purchases")
      == refusal(`the policy: "grant_at_percent": must be 1 to 100`)
  })
}

// A default would give text away for nothing, revive ended rentals or shrink a refund.
test "a price, the recut's moment and the paid coins can't be left out" with scenarios {
  unpaid = `{"id":"p","reader":"ann","episode":"3","tenure":"owned","spent":{"promotional":0}}`
  with_example(() => {
    expect run_command("map policy", input: unpaid)
      == refusal(`line 1 of the purchases: "spent.paid": is needed`)
    write_file("policy", `{}`)
    expect run_command("map policy purchases") == refusal(`the policy: "effective_at": is needed`)
    write_file("map", example.map_json.replace(`, "price": 6`, ""))
    expect run_command("map policy purchases") == refusal(`the map: "episodes[0].price": is needed`)
  })
}

// The purchases.

test "records may follow a byte-order mark, end in CR LF and lack a last line ending"
    with scenarios {
  input = "\u{feff}{example.purchases_json.lines().join("\r\n")}"
  with_example(() => {
    write_file("purchases", input)
    expect run_command(each("map policy purchases", "map policy"), input)
      == CommandResult { stdout: example.statements_json }
  })
}

test "a rental's end is printed as the same moment, and never a later one" with scenarios {
  (given, printed) = each(
    ("2027-02-03T00:00:00+09:00", "2027-02-02T15:00:00.000Z"),
    ("2027-02-01T00:00:00.000001Z", "2027-02-01T00:00:00.000001Z"),
    ("2027-02-03T00:00:00.9999999Z", "2027-02-03T00:00:00.999999Z"),
    ("9999-12-31T23:59:59Z", "9999-12-31T23:59:59.000Z"),
    ("9999-12-31T15:59:59-08:00", "9999-12-31T23:59:59.000Z"),
    ("9999-12-31T23:59:59.999999Z", "9999-12-31T23:59:59.999999Z"),
    ("9999-12-31T23:59:59.9999999Z", "9999-12-31T23:59:59.999999Z"),
  )

  with_example(() => {
    expect run_command("map policy", input: rental_until(given)).stdout
      .contains(`[{"passage":"sail","tenure":{"rented_until":"END"}}]`.replace("END", printed))
  })
}

test "a rental that ends after 9999 in UTC is refused, and no statement is printed" with scenarios {
  end = each(
    "9999-12-31T16:00:00-08:00",
    "9999-12-31T23:59:59-08:00",
    "9999-12-31T23:59:60Z",
    "+010000-01-01T00:00:00Z",
  )

  with_example(() => {
    expect run_command("map policy", input: "{good_purchase}\n{rental_until(end)}\n")
      == refusal("line 2 of the purchases: a rental must end by the end of 9999 in UTC")
  })
}

test "a bad purchase is reported with its line, and no statement is printed" with scenarios {
  (second, message) = each(
    (good_purchase, "purchase p is listed twice"),
    (
      `{"id":"q","reader":"ann","episode":"C","tenure":"owned","spent":{"paid":3,"promotional":0}}`,
      "the map has no passage from old episode C",
    ),
    (
      `{"id":"p","reader":"ann","episode":"3","spent":{"paid":3,"promotional":0}}`,
      `"tenure": is needed`,
    ),
    (
      `{"id":"p","reader":"ann","episode":"3","tenure":{"rented_until":"2027-02-03T00:00:00Z"},"tenure":"owned","spent":{"paid":3,"promotional":0}}`,
      `"tenure": appears twice`,
    ),
    (
      `{"id":"p","reader":"ann","episode":"3","tenure":"owned","spent":{"paid":3}}`,
      `"spent.promotional": is needed`,
    ),
    (
      `{"until":1,"id":"p","reader":"ann","episode":"3","tenure":"owned","spent":{"paid":3,"promotional":0}}`,
      "the name at column 2 isn't allowed here",
    ),
    (
      rental_until("+275760-09-13T00:00:00Z"),
      `"tenure.rented_until": must be a date and time, such as 2026-01-02T03:04:05Z`,
    ),
    (
      `{"id":"p","reader":"ann","episode":"3","tenure":"owned","spent":{"paid":1.5,"promotional":0}}`,
      `"spent.paid": must be a whole number`,
    ),
    (
      `{"id":"p","reader":"ann","episode":"3","tenure":"owned","spent":{"paid":-1,"promotional":0}}`,
      `"spent.paid": must be at least 0`,
    ),
  )

  with_example(() => {
    expect run_command(
      each("map policy", "map policy --reader bo", "map policy --brief"),
      input: "{good_purchase}\n\n{second}\n",
    ) == refusal("line 3 of the purchases: {message}")
  })
}

test "a misspelled field in a purchase isn't blamed on line 1" with scenarios {
  misspelled =
    `{"id":"p","reader":"ann","episode":"3","tenure":"owned","spent":{"payd":3,"promotional":0}}`

  with_example(() => {
    expect run_command("map policy", input: "\n\n{misspelled}\n")
      == refusal(`line 3 of the purchases: "spent": payd isn't allowed here. Did you mean paid?`)
  })
}

test "wherever a purchase is damaged, just its own line is named" with scenarios {
  // With empty ids, the record has no byte that it can do without.
  whole = `{"id":"","reader":"","episode":"3","tenure":"owned","spent":{"paid":3,"promotional":0}}`
  at = each(0..whole.size)
  damaged = "{whole[..at]}{whole[at + 1..]}"
  with_example(() => {
    result = run_command("map policy", input: "{good_purchase}\n\n{damaged}\n")
    expect result.exit_code == 1 and result.stdout == ""
    expect result.stderr.starts_with("recut: line 3 of the purchases: ")
    expect result.stderr.count("line") == 1
  })
}

// The sales.

test "a file with no sales changes nothing" with scenarios {
  with_example(() => {
    write_file("sales", each("", "\n \r\n"))
    expect run_command("map policy purchases --sales sales")
      == CommandResult { stdout: example.statements_json }
  })
}

test "a bad sale is reported with its line, and no statement is printed" with scenarios {
  (second, message) = each(
    (
      `{"id":"p1","reader":"ann","new_episode":"B","tenure":"owned","spent":{"paid":10,"promotional":0}}`,
      "a purchase or a sale already has the id p1",
    ),
    (good_sale, "a purchase or a sale already has the id s1"),
    (
      `{"id":"s2","reader":"ann","new_episode":"1","tenure":"owned","spent":{"paid":10,"promotional":0}}`,
      "the map has no new episode 1",
    ),
    (
      `{"id":"s2","reader":"ann","new_episode":"B","tenure":{"rented_until":"9999-12-31T23:59:59-08:00"},"spent":{"paid":10,"promotional":0}}`,
      "a rental must end by the end of 9999 in UTC",
    ),
    (
      `{"id":"s2","reader":"ann","new_episode":"B","tenure":{"rented_until":"2027-02-01T00:00:00Z"},"spent":{"paid":10,"promotional":0}}`,
      "a rental must end after the recut",
    ),
    (
      `{"id":"s2","reader":"ann","new_episode":"A","tenure":{"rented_until":"2027-02-10T00:00:00Z"},"spent":{"paid":10,"promotional":0}}`,
      "new episode A has no rental price",
    ),
    (
      `{"id":"s2","reader":"ann","episode":"B","tenure":"owned","spent":{"paid":10,"promotional":0}}`,
      "the name at column 27 isn't allowed here. Did you mean new_episode?",
    ),
    (
      `{"id":"s1","reader":"ann","new_episode":"B","spent":{"paid":10,"promotional":0}}`,
      `"tenure": is needed`,
    ),
    (
      `{"id":"s1","reader":"ann","new_episode":"B","tenure":"owned","spent":{"paid":-1,"promotional":0}}`,
      `"spent.paid": must be at least 0`,
    ),
  )

  with_example(() => {
    write_file("map", json.encode(example.map_with_rentals()))
    write_file("sales", "{good_sale}\n{second}\n")
    expect run_command(
      each(
        "map policy purchases --sales sales",
        "map policy purchases --sales sales --reader bo",
        "map policy purchases --sales sales --brief",
      )
    ) == refusal("line 2 of the sales: {message}")
  })
}

test "a negative list price is refused" with scenarios {
  with_example(() => {
    write_file(
      "sales",
      `{"id":"s1","reader":"ann","new_episode":"B","tenure":"owned","list_price":-1,"spent":{"paid":10,"promotional":0}}`,
    )
    expect run_command("map policy purchases --sales sales")
      == refusal(`line 1 of the sales: "list_price": must be at least 0`)
  })
}
