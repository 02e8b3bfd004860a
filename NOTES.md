# Notes

## Open questions about the spec
- Should standard input be refused when it's a file that can't be read again? That's so if part of it was read before the command started, or it's open for writing too, as with `<>`. Today it's read as a pipe is, so rule 16 can't be kept for an overwrite there. README.md warns of it.

## Rules that must always hold
A purchase is of an old episode, and a sale is of a new one.
1. I can still read every passage that I bought, if it's still published. I can read a rented one until my rental ends.
2. I never pay again for text that I own.
3. My rental of an old episode never becomes ownership, and never lasts longer, unless the policy says that rentals are upgraded.
4. I get back the withdrawn share of what I spent on purchases, in whole coins, once. In each kind of coin, my refunds add up to my exact withdrawn share, rounded just once, as the policy says.
5. No refund gives back more of a kind than that purchase spent, and a wholly withdrawn purchase gets back exactly what it spent.
6. Promotional coins never turn into paid ones. What I spent in one kind of coin never changes my refunds for withdrawn text in the other, and promotional coins never change the paid coins that I overpaid.
7. A purchase that's recorded later never changes an earlier refund, which the store may have paid already.
8. What I get depends on my own purchases and sales, and on nobody else's.
9. A sale never costs me more than was due: I get back all the rest, and never more of a kind than that sale spent.
10. Nothing that's recorded later takes away text that I could read, or lowers what I overpaid in either kind.
11. Renting a new episode never makes it mine, or opens it past the rental's end, under any policy.
12. All that my brief statement lists is just as in my full one, and none of my refunds or sales is missing.
13. Leaving an episode out of my brief statement never changes what I'd pay for it.
14. No change of prices alters what was due or overpaid on my sale that has a `list_price`, or gets it refused.
15. I never pay to rent an episode that I could already read, whole, until that rental's end.
16. A repeated option, or an overwrite of what was read, never silently loses my record.

## Other rules
- A rental that's running at the recut is refunded as a purchase is, however little time it has left. One that has ended gets nothing.
- Rented words don't lower a quote, and the renter of an old episode isn't lent a new one's other passages, however few they are.
- A grant that owned words earn is of the whole episode and has no end, even for a passage in it that the reader had only rented.
- Quotes always round down, and a quote of 0 coins isn't a grant.
- `can_read` takes a passage of the map and believes its `fate`, so one from another draft of the map can get a wrong answer.
- A passage is in at most one new episode. A map that repeats a passage or a new episode, moves a passage to an unlisted episode, or has a new episode with no text, is refused.
- A purchase whose id was already recorded, even as a sale's, is refused as a repeated purchase, and so is one of an old episode that isn't in the map. Those are reported, in that order, before a rental that ends after 9999.
- A sale is refused for the first of these that applies: its id is taken, its episode isn't a new one of the map, or it's a rental that ends after 9999, that ends at or before the recut, or that has no `list_price` when its episode has no rental price. That's so even if nothing would have been due.
- A rental price may be 0, or more than the price. One that's `null` is the same as none.
- A later sale never makes a rental free, so it's still due if she then buys the episode or rents it for longer. An earlier rental counts whatever was spent on it.
- Two purchases of one episode are each refunded. Of two rentals, the later end counts.
- A rental has ended at the very moment of its `rented_until`. Times are rounded down to a microsecond.
- A `rented_until` more than about 18,000 years ahead can't be read as a time at all, so the command refuses it with that message, and not the one about 9999.
- Asked about a moment before the recut, `can_read` answers as it would at the recut.
- A refund of no coins is still listed. Every run on the same purchases, in the same order, lists the same refunds, so a store should pay each purchase's id once.
- A brief statement reads no clock, so a rental that ends after the recut keeps its episode listed even once it has ended. One that had ended by the recut doesn't.
- Ids are compared exactly. Old and new episodes may share a name without being related.
- Statements come in the order in which their readers first appear. `--reader` with someone who bought nothing gives list prices.
- If an input has a mistake and has also changed while it was read, the change is what's reported.
- An unknown field in any input is refused. Blank lines among the purchases or the sales are skipped.
