# Purchased Episodes Recut

A library that carries readers' purchases into a serial novel whose episodes have been split, merged or withdrawn. For each reader, it measures how much of each new episode they own, grants the episode or quotes a price to complete it, and works out refunds for withdrawn text. It only computes: your store moves the coins and unlocks the text.

## The command
    stet build
    tmp/main example/map.json example/policy.json example/purchases.jsonl
    tmp/main example/map.json example/policy.json --reader ann < example/purchases.jsonl

It prints a statement for each reader, as a line of JSON. Here is Ann's, laid out:

    {"reader": "ann",
     "episodes": [
       {"episode": "A", "words": 600, "owned_words": 600, "outcome": "granted"},
       {"episode": "B", "words": 1400, "owned_words": 400, "outcome":
         {"quoted": {"price": 10, "kept": [{"passage": "wreck", "tenure": "owned"}]}}},
       {"episode": "C", "words": 800, "owned_words": 750, "outcome": "granted"}],
     "refunds": [
       {"purchase": "p3", "withdrawn": {"part": 250, "whole": 1000},
        "coins": {"paid": 2, "promotional": 1}}]}

`kept` is what she may read of an episode without paying its quote. The command exits with 1 for a mistake in the input, with 2 for a wrong argument or a file that it can't read, and with 3 if statements couldn't be written, as on a full disk. If they go to a pipe that's been closed, as by `| head`, it stops quietly with 141. It prints no statement until all of the input has been accepted.

## The inputs
example/ has one of each.

**The map** cuts all of the old text into `passages`, at the episode breaks of both editions. Each has an `id`, its `words`, the old episode that it's `from`, and a `fate`, which is `{"moved_to": NEW_EPISODE}` or `"withdrawn"`. Each of the new `episodes` has an `id`, a list `price` in coins and, if it has new text, `added_words`.

**A purchase** has an `id`, a `reader`, an old `episode`, the `paid` and `promotional` coins that were `spent`, and a `tenure`, which is `"owned"` or `{"rented_until": TIME}`.

**The policy** has these fields:

| Field | Default | Meaning |
|-|-|-|
| `effective_at` | required | When the recut happens, in RFC 3339. Rentals that have ended by then count for nothing. |
| `grant_at_percent` | `100` | A reader who owns at least this much of an episode, from 1 to 100, is granted all of it. |
| `rentals` | `"keep"` | With `"keep"`, rented passages can be read until the rental ends. With `"upgrade"`, running rentals become ownership. |
| `refund_rounding` | `"down"` | Whether a refund is rounded `"down"` or `"up"` to whole coins. |

## The library
Add this folder to your project with `stet add DIR publisher/recut`, and write `import publisher/recut`. recut.stet lists its types, and example/demo.stet is a whole program to start from. With a `PassageMap`, a `Policy` and some `Purchase`s:

    var conversion = recut.Conversion(recut.Recut(map), policy)  // This may fail with a MapError.
    for purchase in purchases { conversion.record(purchase) }    // This may fail with a PurchaseError.
    statement = conversion.statement("ann")

`conversion.readers()` lists the readers, and `statement.can_read(passage, moment)` says whether one may read a passage.

## What's proved
These hold for every map, policy and purchase that the library accepts. Most are stated in src/promises.stet and src/coins.stet.
- A reader can read each passage that they bought and that's still published, and each one that they rented until the rental ends. Of an episode that isn't granted, they keep nothing else.
- An episode is granted exactly when the reader owns the policy's share of its words. Otherwise its quote is the list price of the words that they don't own, rounded down, so owned text is never charged for.
- Unless the policy upgrades rentals, rented words don't count as owned, and a reader who only rented can read nothing once the rentals end.
- Each purchase that lost text has just one refund in its reader's statement, unless it's a rental that had ended. The refund is the withdrawn share of what was spent, rounded as the policy says. Each kind of coin is less than one coin from its exact share, and never more than was spent of that kind.
- Spending promotional coins as well never adds to the paid coins that come back.
- Recording a purchase changes no other reader's purchases, and a statement is worked out from its own reader's alone.

## What's only tested
- Which maps are accepted, the list of readers, reading and writing JSON, and the command's messages and exit codes.
- Whole statements are compared with a slow model that follows each word.
- Size: test/long_serial.sh converts 2.25 million purchases by 3,000 readers into 1,200 episodes. That takes about 4 seconds and 600 MB, since all the purchases are held in memory.

The library never sees the text, so it can't tell if the map leaves out a passage or miscounts its words.
