// Two old episodes are merged into one, and Ann bought only the first.
// In another project, import publisher/recut in place of recut.
import recut { Conversion, Listing, Passage, PassageMap, Payment, Policy, Purchase, Recut }

fn main() {
  map = PassageMap {
    passages: [
      Passage { id: "storm", words: 600, from: "1", fate: :moved_to("A") },
      Passage { id: "dream", words: 200, from: "1", fate: :withdrawn },
      Passage { id: "island", words: 400, from: "2", fate: :moved_to("A") },
    ],
    episodes: [Listing { id: "A", price: 10 }],
  }

  var conversion = Conversion(Recut(map), Policy { effective_at: Clock.now() })
  spent = Payment { paid: 8, promotional: 4 }
  conversion.record(Purchase { id: "p1", reader: "ann", episode: "1", tenure: :owned, spent })

  statement = conversion.statement("ann")
  for standing in statement.episodes {
    match standing.outcome {
      :granted => Console.print("{standing.episode} is granted")
      :bought => Console.print("{standing.episode} is bought")
      :quoted(quote) => Console.print("{standing.episode} costs {quote.price} coins to complete")
    }
  }

  for refund in statement.refunds {
    Console.print("refund {refund.coins.paid} paid and {refund.coins.promotional} promotional")
  }
}
