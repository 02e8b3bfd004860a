# Purchased Episodes Recut

A library that carries readers' purchases into a serial novel whose episodes have been split, merged or withdrawn. For each reader, it measures how much of each new episode they own, grants the episode or quotes a price to complete it, and works out refunds for withdrawn text. It also records what they buy and rent in the new edition, and checks what they were charged. It only computes: your store moves the coins and unlocks the text.

It handles one recut. A purchase names a whole old episode, so the parts of episodes that one recut leaves a reader with can't be fed into another.

## The command
    stet build
    tmp/main example/map.json example/policy.json example/purchases.jsonl
    tmp/main example/map.json example/policy.json --reader ann < example/purchases.jsonl
    tmp/main example/map.json example/policy.json example/purchases.jsonl --sales example/sales.jsonl
    head -n 1 example/purchases.jsonl | tmp/main example/map.json example/policy.json --brief

It prints a statement for each reader, as a line of JSON. Here is Ann's, laid out:

    {"reader": "ann",
     "episodes": [
       {"episode": "A", "words": 600, "owned_words": 600, "outcome": "granted"},
       {"episode": "B", "words": 1400, "owned_words": 400, "outcome":
         {"quoted": {"price": 10, "kept": [{"passage": "wreck", "tenure": "owned"}]}}},
       {"episode": "C", "words": 800, "owned_words": 750, "outcome": "granted"}],
     "refunds": [
       {"purchase": "p3", "withdrawn": {"part": 250, "whole": 1000},
        "coins": {"paid": 2, "promotional": 1}}]}

`kept` is what her old purchases let her read of an episode without paying its quote. A field that doesn't apply is left out. The command exits with 1 for a mistake in the input, with 2 for a wrong argument, an option that's given twice, or a file that it can't read or that changed while it was read, and with 3 if statements couldn't be written, as on a full disk. If they go to a pipe that's been closed, as by `| head`, it stops quietly with 141. It prints no statement until all of the input has been accepted.

## The inputs
example/ has one of each.

**The map** cuts all of the old text into `passages`, at the episode breaks of both editions. Each has an `id`, its `words`, the old episode that it's `from`, and a `fate`, which is `{"moved_to": NEW_EPISODE}` or `"withdrawn"`. Each of the new `episodes` has an `id`, a list `price` in coins, a `rental_price` if it can be rented and, if it has new text, `added_words`.

**A purchase** has an `id`, a `reader`, an old `episode`, the `paid` and `promotional` coins that were `spent`, and a `tenure`, which is `"owned"` or `{"rented_until": TIME}`. A rental must end by the end of 9999 in UTC, since RFC 3339 can't write a later time. One that doesn't is refused under any policy, so write "forever" as `9999-12-31T23:59:59Z`, and not as `9999-12-31T23:59:59-08:00`.

**A sale** has a purchase's fields, but with `new_episode` in place of `episode`. It may have a `list_price`, which is the episode's price when it was sold or, for a rental, its rental price. That's in coins, as a price is, and `null` is the same as none. No two purchases or sales may share an `id`. A rented sale must have a `list_price` or be of an episode with a rental price, and must end after the recut and by the end of 9999 in UTC. The command reads the sales after the purchases.

**The policy** has these fields:

| Field | Default | Meaning |
|-|-|-|
| `effective_at` | required | When the recut happens, in RFC 3339. Rentals that have ended by then count for nothing. |
| `grant_at_percent` | `100` | A reader who owns at least this much of an episode, from 1 to 100, is granted all of it. |
| `rentals` | `"keep"` | With `"keep"`, rented passages can be read until the rental ends. With `"upgrade"`, running rentals of old episodes become ownership. |
| `refund_rounding` | `"down"` | Whether a reader's total refund, in each kind of coin, is rounded `"down"` or `"up"` to whole coins. |

### Replacing an export
To replace an input safely, write the new one under another name in the same folder, and rename it over the old one once it's complete:

    your-export > purchases.new && mv purchases.new purchases.jsonl

The command reads each file up to the size that it had when it was opened. So appending to it, renaming another over it or deleting it during the read still gives the old file's statements. If those bytes are overwritten or cut short before it has finished with that file, it exits with 2, prints no statement and says which input changed. That goes for all four inputs, and for a file that's redirected to standard input by `<`. It tells by comparing 64-bit checksums of three reads, which catch accidents, but not a forgery.

It can't notice:
- A change behind a pipe, as in `cat purchases.jsonl | …`. Standard input also counts as a pipe if part of it has been read already, or it's open for writing too, as with `<>`.
- A file that was already half written when it was opened, if the writer then only appends or has paused. Nor can it tell an append from a longer export that lands just after the file is opened, before the bytes that differ are first read. Either way, the last records are left out.
- A change after it has finished with a file, which does that run no harm. But nothing checks that the purchases and the sales come from the same export.

## Refunds
A purchase's exact share is what it spent, times its withdrawn words, divided by its old episode's words. A reader's refunds come in the order of their purchases, with an exact running total of those shares for each kind of coin. Each refund is that total, rounded, less what the earlier refunds gave. So ten purchases of 9 coins that each lose a tenth get back 0 and then 1 nine times.

A reader's total doesn't depend on the order, but which purchase gets an odd coin does. If you run it again after paying some refunds, keep the purchases in the same order, and add new ones at the end.

## Sales
Ann's quote for B, above, is 10 coins. Say that the store charges her the list price of 14 by mistake. It records that in example/sales.jsonl:

    {"id": "s1", "reader": "ann", "new_episode": "B", "tenure": "owned", "spent": {"paid": 12, "promotional": 2}}

With `--sales example/sales.jsonl`, her statement says that B is hers for good, and that the store owes her 4 coins:

    {"reader": "ann",
     "episodes": [
       {"episode": "A", "words": 600, "owned_words": 600, "outcome": "granted"},
       {"episode": "B", "words": 1400, "owned_words": 400, "outcome": "bought"},
       {"episode": "C", "words": 800, "owned_words": 750, "outcome": "granted"}],
     "refunds": [
       {"purchase": "p3", "withdrawn": {"part": 250, "whole": 1000},
        "coins": {"paid": 2, "promotional": 1}}],
     "sales": [
       {"sale": "s1", "due": 10, "overpaid": {"paid": 2, "promotional": 2}}]}

If B had a `rental_price` of 7, her quote would have one of 5, lowered for her owned words as the price is. Renting it instead would leave it quoted, and let her read all of it before `rented_until`, the latest end among her rentals of it:

    {"quoted": {"price": 10, "rental_price": 5, "kept": [{"passage": "wreck", "tenure": "owned"}],
      "rented_until": "2027-02-10T00:00:00.000Z"}}

- The policy never upgrades these rentals, and they lower no quote. `owned_words`, `kept` and refunds come from old purchases alone, and an episode that's granted stays `"granted"`.
- Nothing is due if the episode is granted, or an earlier sale bought it.
- Nor is anything due on a rental that adds nothing. That's so if an earlier rented sale of the episode ends no sooner. It's also so if the episode has no added words, and the reader's purchases, even those recorded after the sale, open every one of its passages until the rental ends.
- Otherwise what's due is the price, or the rental price, that all of the reader's purchases earn, even those recorded after the sale. It's lowered from the sale's `list_price` if it has one, and from the map's if not. Quotes always use the map's. A rental is due in full however little time it adds.
- What's due is taken from the sale's paid coins first. What's left of each kind is `overpaid`. A sale that spent less than was due counts in full, and nobody owes anything.

`overpaid` is the sale's total so far, and a purchase that arrives late can raise it. So remember what you've given back for each sale's id, and give back the difference. Keep the sales in the same order, and add new ones at the end.

## Editing the map or the policy
Every run works its statements out afresh, from the map and the policy that it's given.

- **Prices can safely change only if the earlier sales have a `list_price`.** A sale without one is charged at the map's new price. A cut then tells the store to give back coins that were rightly paid, and a rise hides what was overpaid. If it's a rental, taking its episode's `rental_price` out gets it refused, and the command prints no statement.
- **Any other edit to the map or the policy can take back what a statement gave.** More `added_words`, a higher `grant_at_percent` or a later `effective_at` can take a grant away, and moving a passage can change a refund that's been paid. So leave all but the prices alone once statements have gone out.

## Brief statements
With `--brief`, a statement leaves out the episodes that would only repeat the map. Take one that isn't listed to be locked, and on sale at the map's prices, even if its price is 0. If Ann had bought just old episode 1, her full statement would quote C at its list price of 8, and this would be her brief one:

    {"reader": "ann",
     "episodes": [
       {"episode": "A", "words": 600, "owned_words": 600, "outcome": "granted"},
       {"episode": "B", "words": 1400, "owned_words": 400, "outcome":
         {"quoted": {"price": 10, "kept": [{"passage": "wreck", "tenure": "owned"}]}}}],
     "refunds": []}

An episode is left out if it's quoted with `owned_words` of 0, unless the reader has a rental there, which shows in `kept` or `rented_until`. So Bo, who rents "island" and owns nothing, still has B listed. Everything else is as in the full statement, and a reader with no episode left has `"episodes": []`.

## The library
Add this folder to your project with `stet add DIR publisher/recut`, and write `import publisher/recut`. recut.stet lists its types, and example/demo.stet is a whole program to start from. With a `PassageMap`, a `Policy`, and some `Purchase`s and `Sale`s, which may be recorded in any mix:

    var conversion = recut.Conversion(recut.Recut(map), policy)  // This may fail with a MapError.
    for purchase in purchases { conversion.record(purchase) }    // This may fail with a PurchaseError.
    for sale in sales { conversion.record_sale(sale) }           // This may fail with a SaleError.
    statement = conversion.statement("ann")
    brief = conversion.brief_statement("ann")

`conversion.readers()` lists the readers, and `statement.can_read(passage, moment)` says whether one may read a passage of the map. Each standing in `statement.episodes` has the same method, for its own episode. A brief statement is a `Statement` too, so find its episodes by their ids, and not by their places in the map.

## What's proved
These hold for every map, policy, purchase and sale that the library accepts. Most are stated in src/promises.stet, src/promises_sales.stet, src/promises_brief.stet, src/losses.stet and src/coins.stet. Here, a reader *owns* the text of the old episodes that they bought. If the policy upgrades rentals, they also own those that they're renting at the recut.

**Reading**
- From the recut on, `can_read` says yes to a passage exactly when it's still published, and one of these is true: the reader owns it or is still renting it, or its new episode is granted to them, bought or still rented.
- Asked about a moment before the recut, it answers as it would at the recut. So it ignores a rental that will have ended by then.
- The standing of the passage's own episode gives the same answer, and every other standing says no.
- A quote's `kept` has just the episode's passages that the reader owns, or is renting at the recut by an old purchase. Its `rented_until` is the latest end among their rentals of the new episode.
- Every time in a statement is after the recut, and no later than the end of 9999 in UTC.

**Grants and prices**
- An episode is granted exactly when the reader owns at least the policy's share of its words. If it isn't granted, it's bought exactly when a sale of theirs bought it.
- Any other episode is quoted at the list price of the words that they don't own, rounded down. So owned text is never charged for.
- A quote has a rental price exactly when its episode does, lowered in the same way.
- A `Policy` that gives only `effective_at` grants at 100%, keeps rentals as rentals and rounds refunds down.

**Rentals**
- Unless the policy upgrades rentals, renting old episodes changes no owned words, grants or quoted prices, and each tenure in `kept` comes from the reader's own purchases of that passage.
- Under any policy, renting a new episode never makes it granted or bought.
- Once a reader's rentals of a passage have ended, they can read it only if they could have without them. The one exception is an old rental that the policy upgraded.

**Refunds**
- Each purchase that lost text has just one refund, in its own reader's statement, unless it's a rental that had ended by the recut. No other purchase has one. Refunds are in the order of their purchases.
- In each kind of coin, a reader's refunds add up to their exact withdrawn share, rounded once, as the policy says. That's true of the running total after each refund too.
- The reader's total is the same in any order of the purchases. A purchase that's added at the end never changes an earlier refund.
- In each kind of coin, a refund is less than one coin from its own exact share, and never more than its purchase spent. A wholly withdrawn purchase gets back exactly what it spent.
- What a reader spent in one kind of coin never changes their refunds in the other.

**Sales**
- Each sale is listed just once, in its own reader's statement, in the order recorded. What's due is as Sales says above.
- A rental has nothing due, and all that it spent is overpaid, if the reader's statement before it already opened the whole episode until its end.
- The store keeps what was due, or all that the sale spent if that's less, and takes paid coins first. The rest is `overpaid`, which is never more of a kind than the sale spent.
- Promotional coins never change the paid coins that are overpaid.
- Given the same purchases and sales, no change of the map's prices or rental prices alters what was due or overpaid on a sale that has a `list_price`, or whether it's accepted.
- No sale changes owned words, grants, refunds, or a quote's prices or `kept`.

**Recording,** while the map and the policy stay the same
- No later purchase or sale takes away a passage that could be read, puts a granted or bought episode back on quote, makes a `rented_until` earlier, or lowers what a sale overpaid in either kind.
- A statement depends on no other reader's purchases or sales, and recording one reader's changes nobody else's.
- `readers()` lists just those who have a purchase or a sale, once each, in order of first appearance.
- A purchase or a sale is refused exactly when its id is taken, its episode isn't in the map, or it's a rental that can't be honored. That means one that ends after 9999 in UTC or, for a sale, one that ends at or before the recut, or that has no `list_price` when its episode has no rental price. A refusal changes nothing.
- A map is refused exactly when it repeats a passage or a new episode, moves a passage to an unlisted episode, or has an episode that's empty or too long to count in 64 bits.

**Brief statements**
- A brief statement has the full one's reader, refunds and sales. Each episode that it lists is as in the full one, and in the same order.
- It lists an episode exactly when the reader owns some of its words, has bought it, or at the recut is renting it or one of its passages.
- An episode that it leaves out is quoted in the full statement at just the map's price and rental price, with nothing kept or rented.
- `can_read` gives the same answers for both statements.

**Output**
- A statement that's written as JSON reads back in Stet as the same statement.
- If the command's printing succeeds, it has printed the statement of each reader that it was given, in order, and nothing else. They're full or brief, as it was told.

**Where the proofs stop**
- They don't cover how the command reads its input and options, or chooses its readers. Nor do they cover running out of memory.
- They cover `can_read` just for the map's own passages, since it believes the `fate` that it's given. Text that's new in this edition (`added_words`) is in no passage, so unlock that by the episode's `outcome`.

## What's checked at run time
- That an old episode has some words, and that no line is refused for its length, which only a bug could make false. They're the two `panic`s in the code.
- The ranges of the numbers that come in, such as that coins aren't negative.

## What's only tested
- Reading the inputs' JSON, including which fields may be left out and what they then mean, and the names and layout of a statement's JSON.
- Which error a refusal gives, and which comes first, and the command's messages and exit codes. test/lost_output.sh tries a full disk and a closed pipe.
- That a repeated option is refused, and that a changed input is noticed. src/changed_input.tests changes each input at each file operation of a simulated run, and test/changed_input.sh changes a million records under the built program.
- That the command records every purchase and sale, and asks for every reader's statement, and for a brief one just with `--brief`. Its output is compared with the library's on generated purchases, sales and policies.
- The order of the passages in `kept`. Whole statements, full and brief, and `can_read`'s answers, are compared with a slow model that follows each word.
- Size: test/long_serial.sh converts 2.25 million purchases by 3,000 readers into 1,200 episodes. That takes about 4 seconds and 600 MB, since all the purchases are held in memory. It does the same with `--brief`, which takes no longer. Exact totals cost more as a reader's episodes have more different lengths. test/many_lengths.sh has as many purchases, of 1,500 episodes that all lose text and whose lengths are different primes, and converting those takes about 9 seconds. test/million_sales.sh adds a million sales to the first serial, which takes about half as long again, and 900 MB. test/long_episode.sh charges 200,000 rentals of an episode that has as many passages.

The library never sees the text, so it can't tell if the map leaves out a passage or miscounts its words. Nor can the command tell that the purchases or the sales were cut off at the end of a line, which would quote readers for text that they own. So if they come through a pipe, check that the program that wrote them succeeded.
