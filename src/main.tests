// That the command prints the library's statements. Its other tests are in options.tests,
// inputs.tests, changed_input.tests, command_sales.tests and command_brief.tests.
import json
import server/scenarios { CommandResult, run_command, write_file }
import ./command { lines_of, refusal, statements_in, with_example }
import ./conversion { Conversion }
import ./editions { Recut }
import ./example
import ./policy { Policy }
import ./purchases { Purchase, PurchaseId }
import ./sales { Sale }
import ./sample { purchase }

test "readers come in order of first appearance, and their ids are compared exactly"
    with scenarios {
  readers: List<ReaderId> = ["bo", "ann", "Ann", "ann ", "", "ann", "bo"]
  input = lines_of(
    List.filled_by(
      readers.size,
      at => purchase(PurchaseId("{at}"), "3", :owned, paid: 3, promotional: 0, reader: readers[at]),
    )
  )

  with_example(() => {
    statements = statements_in(run_command("map policy", input))
    expect statements.map(statement => (statement.reader, statement.refunds.size))
      == [("bo", 2), ("ann", 2), ("Ann", 1), ("ann ", 1), ("", 1)]
  })
}

test "the command gives the library's statements, whatever the ids, times and coins" (
  drawn_purchases: List<Purchase>,
  policy: Policy,
) with scenarios {
  map = example.map()
  var conversion = Conversion(Recut(map), policy), input = "", refused_input: Text? = none
  for at, drawn in drawn_purchases {
    bought = Purchase {
      ..drawn,
      id: PurchaseId("{at} {drawn.id}"),
      episode: map.passages[drawn.spent.paid % map.passages.size].from,
    }

    line = lines_of([bought])
    conversion.record(bought) catch :rental_ends_too_late {
      refused_input = input + line
      continue
    }

    input.add(line)
  }

  with_example(() => {
    write_file("policy", json.encode(policy))
    expect statements_in(run_command("map policy", input))
      == conversion.readers().map(reader => conversion.statement(reader))
    if refused_input is some(refused) {
      expect run_command("map policy", input: refused) == refusal(
        "line {refused.lines().size} of the purchases: a rental must end by the end of 9999 in UTC"
      )
    }
  })
}

test "the command gives the library's statements, whatever the sales" (
  drawn_sales: List<Sale>,
  policy: Policy,
) with scenarios {
  map = example.map_with_rentals()
  var conversion = Conversion(Recut(map), policy)
  var input = ""
  var first_refusal: (Text, CommandResult)? = none
  for bought in example.purchases() { conversion.record(bought) }

  for at, drawn in drawn_sales {
    sale = Sale {
      ..drawn,
      id: PurchaseId("{at} {drawn.id}"),
      reader: if at % 2 == 0 { drawn.reader } else { "ann" },
      new_episode: map.episodes[drawn.spent.paid % map.episodes.size].id,
    }

    line = lines_of([sale])
    conversion.record_sale(sale) catch e {
      first_refusal = first_refusal
        else (input + line, refusal("line {input.lines().size + 1} of the sales: {e}"))
      continue
    }

    input.add(line)
  }

  with_example(() => {
    write_file("map", json.encode(map))
    write_file("policy", json.encode(policy))
    write_file("sales", input)
    expect statements_in(run_command("map policy purchases --sales sales"))
      == conversion.readers().map(reader => conversion.statement(reader))
    expect statements_in(run_command("map policy purchases --sales sales --brief"))
      == conversion.readers().map(reader => conversion.brief_statement(reader))
    if first_refusal is some((refused, expected)) {
      write_file("sales", refused)
      expect run_command("map policy purchases --sales sales") == expected
    }
  })
}
