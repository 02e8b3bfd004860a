# Notes

## Rules that must always hold
A purchase is of an old episode, and a sale is of a new one.
1. I can still read every passage that I bought, if it's still published. I can read a rented one until my rental ends.
2. I never pay again for text that I own, or pay to rent an episode that I could already read, whole, until that rental's end.
3. My rental never becomes ownership, and never opens anything past its end. The one exception is a rental of an old episode, when the policy says that rentals are upgraded.
4. I get back the withdrawn share of what I spent on purchases, in whole coins, once. In each kind of coin, my refunds add up to my exact withdrawn share, rounded just once, as the policy says. A wholly withdrawn purchase gets back exactly what it spent.
5. A sale never costs me more than was due, and I get back all the rest.
6. Promotional coins never turn into paid ones. No purchase or sale gives back more of a kind than it spent. What I spent in one kind of coin never changes my refunds for withdrawn text in the other, and promotional coins never change the paid coins that I overpaid.
7. Nothing that's recorded later takes away text that I could read, changes an earlier refund, or lowers what I overpaid in either kind.
8. What I get depends on my own purchases and sales, and on nobody else's.
9. My brief statement only leaves out episodes, and never one whose absence would change what I'd pay for it. All that it lists is just as in my full one, and none of my refunds or sales is missing.
10. No change of prices alters what was due or overpaid on my sale that has a `list_price`, or gets it refused.
11. A repeated option, or an overwrite of what was read from a file, never silently loses my record. That's about files, and not pipes or standard input that's read as one.

## Other rules
- A rental that's running at the recut is refunded as a purchase is, however little time it has left.
- A grant has no end, even for a passage that the reader had only rented. A quote of 0 coins isn't a grant.
- A purchase or a sale is refused for the first of these that applies: its id is taken, its episode isn't in the map, or it's a rental that ends after 9999. For a rented sale, an end at or before the recut comes next, and then the lack of any price. That's so even if nothing would have been due. A purchase that has a sale's id is reported as a repeated purchase.
- A rental price may be 0, or more than the price. One that's `null` is the same as none.
- A rental has ended at the very moment of its `rented_until`. Times are rounded down to a microsecond.
- A `rented_until` more than about 18,000 years ahead can't be read as a time at all, so the command refuses it with that message, and not the one about 9999.
- Every run on the same purchases, in the same order, lists the same refunds, even those of no coins. So a store should pay each purchase's id once.
- Ids are compared exactly, and may be empty. Old and new episodes may share a name without being related.
- Statements come in the order in which their readers first appear. `--reader` with someone who has no purchase or sale gives list prices.
- The command reports only the first mistake, reading the map, the policy, the purchases and the sales in that order. If an input has a mistake and has also changed while it was read, the change is what's reported.
- An unknown field in any input is refused. Any input may begin with a byte-order mark, and its lines may end in CR LF. Blank lines among the purchases or the sales are skipped.
