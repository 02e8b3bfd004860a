# Purchased Episodes Recut

This library is for a publisher who reissues a serial novel with its episodes split, merged or withdrawn, after readers have bought or rented parts of it. That reissue is the *recut*. For each reader, the library writes a *statement*, which says what they can read, what the rest would cost them, and what they get back. It only computes, so your store moves the coins and unlocks the text.

- A reader who owns enough of a new episode is **granted** all of it. Anyone else keeps the passages that they had, and is **quoted** a price for just the words that they lack.
- A reader who paid for text that's now withdrawn is **refunded** that share of what they spent. Refunds are whole coins. Paid coins come back as paid coins, and promotional coins as promotional ones.
- Your store can also record its **sales** of the new episodes, to learn what was due for each and what was overpaid. A *purchase* is always of an old episode, and a *sale* of a new one.

## Running it
The command takes a map of where the old text went, a policy, and the purchases. From this folder, run:

    stet build
    tmp/main example/map.json example/policy.json example/purchases.jsonl

It prints each reader's statement as a line of JSON. The first is Ann's, which is laid out here:

    {"reader": "ann",
     "episodes": [
       {"episode": "A", "words": 600, "owned_words": 600, "outcome": "granted"},
       {"episode": "B", "words": 1400, "owned_words": 400, "outcome":
         {"quoted": {"price": 10, "kept": [{"passage": "wreck", "tenure": "owned"}]}}},
       {"episode": "C", "words": 800, "owned_words": 750, "outcome": "granted"}],
     "refunds": [
       {"purchase": "p3", "withdrawn": {"part": 250, "whole": 1000},
        "coins": {"paid": 2, "promotional": 1}}]}

Ann bought old episodes 1 and 3. This policy grants an episode to anyone who owns 90% of it, so she gets A and C. She owns 400 of B's 1,400 words, so she keeps that passage, and the rest costs her 10 coins instead of 14. A quarter of old episode 3 was withdrawn. She spent 8 paid coins and 4 promotional ones on it, so she gets back 2 and 1.

## What's proved
These promises hold for every map, policy, purchase and sale that the library accepts. Most are stated in src/promises/, which has a file for each subject. A reader *owns* the text of the old episodes that they bought. If the policy upgrades rentals, they also own those that they're renting at the recut.

- **Reading.** From the recut on, a reader can read a passage that's still published exactly when they own it or are still renting it, or its new episode is granted to them, bought or still rented. Nobody can read a withdrawn one. A quote's `kept` has just the passages that they own, or are renting at the recut by an old purchase.
- **Grants and quotes.** An episode is granted exactly when the reader owns at least the policy's share of its words. Unless they're granted it or have bought it, they're quoted the map's prices for the words that they don't own, rounded down. So owned text is never charged for.
- **Rentals.** Renting earns no grant and lowers no quote, and once a rental ends it opens nothing. The one exception is a rental of an old episode that the policy upgrades.
- **Refunds.** Each purchase that lost text has just one refund, unless it's a rental that had ended by the recut. No other purchase has one. In each kind of coin, a reader's refunds add up to their exact withdrawn share, rounded once, in any order of the purchases. Each is less than a coin from its own share, and is never more than its purchase spent. A wholly withdrawn purchase gets back all that it spent.
- **Sales.** Each sale is listed once, and what's due is as [Sales](#sales) says. The store keeps no more than that, and the rest is overpaid. Nothing is due to rent what the reader could already read, whole, until the rental's end. No change of prices alters what was due or overpaid on a sale that has a `list_price`, or whether it's accepted. No sale changes a grant, a refund or a quoted price.
- **Kinds of coin.** What a reader spent in one kind never changes their refunds in the other. Promotional coins never change the paid coins that are overpaid, and no sale gives back more of a kind than it spent.
- **Later records.** While the map and the policy stay the same, no later purchase or sale takes away text or an episode, shortens a rental, changes an earlier refund or lowers what was overpaid. One reader's records never change another's statement.
- **Refusals.** A map or a record that has been read is refused for just the reasons under [The inputs](#the-inputs), and a refused record changes nothing.
- **Brief statements.** A brief statement is the full one with just the episodes that [Brief statements](#brief-statements) names, and it opens the same passages. What it leaves out is locked, and at the map's prices.
- **Output.** The library lists each reader who has a record once, in order of first appearance. Every time in a statement is after the recut and before the year 10000, and a statement's JSON reads back in Stet unchanged. If the command's printing succeeds, it has printed the statement of each reader that it was given, full or brief as it was told, and nothing else.

The proofs don't cover running out of memory. A few things are checked as the program runs instead: the ranges of the numbers that come in, and two `panic`s that only a bug could reach.

## What's only tested
- How the command reads its options and its inputs is only tested, and so are its messages and exit codes. That includes refusing a repeated option, and noticing a changed file, which is tried at each file operation of a simulated run and on a million records.
- That the command records every purchase and sale, and asks for the right statements, is tested against the library on generated inputs.
- The names and layout of the JSON, the order of the passages in `kept`, and which error a refusal gives are only tested. Whole statements are also compared with a slow model that follows each word.
- The scripts in test/ try the sizes under [Limits](#limits), a full disk and a closed pipe.

## The inputs
example/ has one of each. The map and the policy are JSON, and the purchases and the sales have a JSON record on each line.

**The map** cuts all of the old text into `passages`, at the episode breaks of both editions. Each has an `id`, its `words`, the old episode that it's `from`, and a `fate`, which is `{"moved_to": NEW_EPISODE}` or `"withdrawn"`. Each of the new `episodes` has an `id`, a list `price` in coins, a `rental_price` if it can be rented and, if it has new text, `added_words`. A map is refused if it repeats a passage or a new episode, moves a passage to an unlisted episode, or has an episode that's empty or too long to count in 64 bits.

**The policy** has these fields:

| Field | Default | Meaning |
|-|-|-|
| `effective_at` | required | When the recut happens, in RFC 3339. Rentals that have ended by then count for nothing. |
| `grant_at_percent` | `100` | A reader who owns at least this much of an episode, from 1 to 100, is granted all of it. |
| `rentals` | `"keep"` | With `"keep"`, rented passages can be read until the rental ends. With `"upgrade"`, running rentals of old episodes become ownership. |
| `refund_rounding` | `"down"` | Whether a reader's total refund, in each kind of coin, is rounded `"down"` or `"up"` to whole coins. |

**A purchase** has an `id`, a `reader`, an old `episode`, the `paid` and `promotional` coins that were `spent`, and a `tenure`, which is `"owned"` or `{"rented_until": TIME}`. Of several rentals of one episode, the latest end counts.

**A sale** has a purchase's fields, but with `new_episode` in place of `episode`. It may have a `list_price`, which is the episode's price in coins when it was sold or, for a rental, its rental price. `null` is the same as none.

A purchase or a sale is refused if any other has its `id`, if its episode isn't in the map, or if it's a rental that ends after 9999 in UTC. So write "forever" as `9999-12-31T23:59:59Z`, and not as `9999-12-31T23:59:59-08:00`. A rented sale is also refused if it ends at or before the recut, or has no `list_price` when its episode has no rental price.

## The statements
A field that doesn't apply is left out.

### Refunds
A purchase's exact share is what it spent, times its withdrawn words, divided by its old episode's words. A reader's refunds come in the order of their purchases, with an exact running total of those shares for each kind of coin. Each refund is that total, rounded, less what the earlier refunds gave. So ten purchases of 9 coins that each lose a tenth get back 0, and then 1 nine times.

### Sales
Say that the store charges Ann B's list price of 14 by mistake, as example/sales.jsonl records. With `--sales example/sales.jsonl`, B's `outcome` is `"bought"`, and her statement ends by saying that the store owes her 4 coins:

    "sales": [{"sale": "s1", "due": 10, "overpaid": {"paid": 2, "promotional": 2}}]

If B had a `rental_price` of 7, her quote would have one of 5, lowered for her owned words as the price is. Renting B would leave it quoted, and let her read all of it before `rented_until`, the latest end among her rentals of it:

    {"quoted": {"price": 10, "rental_price": 5, "kept": [{"passage": "wreck", "tenure": "owned"}],
      "rented_until": "2027-02-10T00:00:00.000Z"}}

Sales are listed in the order recorded. `owned_words` and `kept` come from old purchases alone, and an episode that's granted stays `"granted"`. What's due goes by all of the reader's purchases, even those recorded after the sale, but just by their earlier sales:

- Nothing is due if the episode is granted, or an earlier sale bought it.
- Nothing is due on a rental if an earlier rented sale of the episode ends no sooner. Nor is anything due if the episode has no added words, and the reader's purchases open all of its passages until the rental ends.
- Otherwise what's due is the sale's `list_price`, or else the map's price or rental price, lowered for owned words. A rental is due in full however little time it adds. Quotes always use the map's prices.
- What's due is taken from the sale's paid coins first, and what's left of each kind is `overpaid`. A sale that spent less than was due counts in full, and nobody owes anything.

### Brief statements
A brief statement lists an episode exactly when the reader owns some of its words, has bought it, or is renting it or one of its passages at the recut. It reads no clock, so that rental keeps the episode listed even once it has ended. Take an episode that isn't listed to be locked, and on sale at the map's prices, even if its price is 0. If none is left, the statement has `"episodes": []`.

## The command
    tmp/main MAP POLICY [PURCHASES] [--sales FILE] [--reader ID] [--brief]

Without PURCHASES, it reads them from standard input. `--sales` records the sales after the purchases, `--reader` prints just that reader's statement, and `--brief` prints brief statements. It prints none until all of the input has been accepted.

| Exit code | Meaning |
|-|-|
| 1 | An input has a mistake. |
| 2 | An argument is wrong, an option is given twice, or a file can't be read or changed while it was read. |
| 3 | The statements couldn't all be written, as on a full disk. |
| 141 | The statements went to a pipe that was closed, as by `head`. There's no message. |

## The library
recut.stet lists the library's types, and example/demo.stet is a whole program to start from. To use it in another project, run `stet add DIR publisher/recut` there, where DIR is this folder. Then copy the demo to your src/main.stet, and change its `import recut` to `import publisher/recut`. Purchases and sales may be recorded in any mix:

    var conversion = recut.Conversion(recut.Recut(map), policy)  // This may fail with a MapError.
    for purchase in purchases { conversion.record(purchase) }    // This may fail with a PurchaseError.
    for sale in sales { conversion.record_sale(sale) }           // This may fail with a SaleError.
    statement = conversion.statement("ann")
    brief = conversion.brief_statement("ann")

`conversion.readers()` lists the readers. A brief statement is a `Statement` too, so find its episodes by their ids, and not by their places in the map.

`statement.can_read(passage, moment)` says whether the reader may read a passage, and each standing in `statement.episodes` has the same method, which says no to any other episode's passage. It believes the `fate` that it's given, so pass it only the map's own passages. Asked about a moment before the recut, it answers as it would at the recut, and so ignores a rental that will have ended by then. Text that's new in this edition is in no passage, so unlock that by the episode's `outcome`.

## Limits
It handles one recut. A purchase names a whole old episode, so the parts of episodes that one recut leaves a reader with can't be fed into another.

All the records are held in memory. Converting 2.25 million purchases by 3,000 readers into 1,200 episodes takes about 4 seconds and 600 MB, full or brief. Adding a million sales takes about half as long again, and 900 MB. Exact refunds cost more as a reader's episodes have more different lengths, and take about 9 seconds for as many purchases if all 1,500 old episodes lose text and their lengths are different primes. An episode with 200,000 passages and as many rentals is tested too.

## Warnings to a store
Every run works its statements out afresh, from the inputs that it's given.

- **Keep the records in the same order, and add new ones at the end.** The order decides which purchase gets an odd coin, and which sale is due.
- **Remember what you've given back for each sale.** `overpaid` is its total so far, and a purchase that arrives late can raise it, so give back the difference.
- **Change prices only if the earlier sales have a `list_price`.** A sale without one is charged at the map's new price. A cut then tells you to give back coins that were rightly paid, and a rise hides what was overpaid. If it's a rental, taking its episode's `rental_price` out gets it refused, and the command prints no statement.
- **Leave the rest of the map and the policy alone once statements have gone out.** More `added_words`, a higher `grant_at_percent` or a later `effective_at` can take a grant away, and moving a passage can change a refund that's been paid.
- **Check that the inputs are complete.** The library never sees the text, so it can't tell if the map leaves out a passage or miscounts its words. Nor can the command tell that the records were cut off at the end of a line, which would quote readers for text that they own. If they come through a pipe, check that the program that wrote them succeeded.
- **Replace an export by renaming a finished one over it,** in the same folder, as in `your-export > purchases.new && mv purchases.new purchases.jsonl`.

The command reads each file up to the size that it had when it was opened. So appending to it, renaming another over it or deleting it during the read still gives the old file's statements. If those bytes are overwritten or cut short before it has finished with that file, it exits with 2 and says which input changed. That goes for all four inputs, and for a file that's redirected to standard input by `<`. It compares 64-bit checksums, which catch accidents but not a forgery. There are changes that it can't notice:

- It can't see a change behind a pipe. Standard input also counts as a pipe if part of it has been read already, or it's open for writing too, as with `<>`.
- It can't tell that a file was half written when it was opened, if the writer then only appends or has paused. Nor can it tell an append from a longer export that lands just after the file is opened, before the bytes that differ are first read. Either way, the last records are left out.
- A change after it has finished with a file does that run no harm, but nothing checks that the purchases and the sales come from the same export.
