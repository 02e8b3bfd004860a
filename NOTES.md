# Notes

## Open questions about the spec
None.

## Rules that must always hold
1. I can still read every passage that I bought, if it's still published. I can read a rented one until my rental ends.
2. I never pay again for text that I own.
3. My rental never becomes ownership, and never lasts longer, unless the policy says that rentals are upgraded.
4. I get back the withdrawn share of what I spent, in whole coins, once. In each kind of coin, my refunds add up to my exact withdrawn share, rounded just once, as the policy says.
5. No refund gives back more of a kind than that purchase spent, and a wholly withdrawn purchase gets back exactly what it spent.
6. Promotional coins never turn into paid ones. What I spent in one kind of coin never changes what I get back in the other.
7. A purchase that's recorded later never changes an earlier refund, which the store may have paid already.
8. What I get depends on my own purchases, and on nobody else's.

## Other rules
- A rental that's running at the recut is refunded as a purchase is, however little time it has left. One that has ended gets nothing.
- Rented words don't lower a quote, and a renter isn't lent an episode's other passages, however few they are.
- A grant that owned words earn is of the whole episode and has no end, even for a passage in it that the reader had only rented.
- Quotes always round down, and a quote of 0 coins isn't a grant.
- `can_read` takes a passage of the map and believes its `fate`, so one from another draft of the map can get a wrong answer.
- A passage is in at most one new episode. A map that repeats a passage or a new episode, moves a passage to an unlisted episode, or has a new episode with no text, is refused.
- A purchase whose id was already recorded is refused, and so is one of an old episode that isn't in the map. Those are reported, in that order, before a rental that ends after 9999.
- Two purchases of one episode are each refunded. Of two rentals, the later end counts.
- A rental has ended at the very moment of its `rented_until`. Times are rounded down to a microsecond.
- A `rented_until` more than about 18,000 years ahead can't be read as a time at all, so the command refuses it with that message, and not the one about 9999.
- Asked about a moment before the recut, `can_read` answers as it would at the recut.
- A refund of no coins is still listed. Every run on the same purchases, in the same order, lists the same refunds, so a store should pay each purchase's id once.
- Ids are compared exactly. Old and new episodes may share a name without being related.
- Statements come in the order in which their readers first appear. `--reader` with someone who bought nothing gives list prices. If `--reader` is given twice, the last one counts.
- An unknown field in any input is refused. Blank lines among the purchases are skipped.
