test "a whole conversion needs only the names that other projects can import" {
  storm = Passage { id: "storm", words: 600, from: "1", fate: :moved_to("A") }
  map = PassageMap { passages: [storm], episodes: [Listing { id: "A", price: 6 }] }
  var converted = Conversion(Recut(map), Policy { effective_at: Moment.epoch() })
  spent = Payment { paid: 6, promotional: 0 }
  converted.record(Purchase { id: "p1", reader: "ann", episode: "1", tenure: :owned, spent })

  statement = converted.statement("ann")
  granted = Standing { episode: "A", words: 600, owned_words: 600, outcome: :granted }
  expect statement == Statement { reader: "ann", episodes: [granted], refunds: [] }
  expect statement.can_read(storm, Moment.epoch())
  expect converted.brief_statement("bo") == Statement { reader: "bo", episodes: [], refunds: [] }
}

test "a sale needs only the names that other projects can import" {
  map = PassageMap { passages: [], episodes: [Listing { id: "A", price: 6, added_words: 600 }] }
  var converted = Conversion(Recut(map), Policy { effective_at: Moment.epoch() })
  spent = Payment { paid: 8, promotional: 1 }
  sale = Sale { id: "s1", reader: "ann", new_episode: "A", tenure: :owned, spent }
  converted.record_sale(sale)

  expect converted.record_sale(sale) fails SaleError.repeated_id("s1")
  expect converted.statement("ann").sales
    == [Receipt { sale: "s1", due: 6, overpaid: Payment { paid: 2, promotional: 1 } }]
}
