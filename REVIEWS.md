# Reviews

## 2027-01-09, of 8f19ee0
**No bug was found.**

### What was tried
- The built command agreed with a separate model, using exact fractions, on 3,000 random recuts, both full and brief (22,254 statements). They had every kind of policy, repeated purchases, rentals that end within a microsecond of the recut, sales, odd ids, and amounts up to 2^63 - 1.
- About 100 odd inputs and arguments were each read rightly or refused: tenures, times, numbers, repeated fields, byte-order marks, CRLF, bad UTF-8 and deep nesting.
- The example's purchases were cut at every byte, given twice, reached through a link, and sent down a pipe that stalled for 35 seconds. Standard input was closed, files were swapped, and the output was piped back in.
- Another project added the library as README.md says, and got the documented answers.
- With 5,000 old episodes that all lose text, 2.5 million purchases took 8 seconds and 750 MB. Brief statements for 100,000 readers took 11 seconds.

### For the owner to decide
README.md or NOTES.md allows each of these, but each could hurt a reader or the store. The likeliest to hurt come first. They use the files in example/.

1. **A second `--sales` drops the first file without a word.** With `--sales example/sales.jsonl --sales more.jsonl`, the exit code is 0, but Ann is quoted 10 coins for B, which she has bought, and the 4 coins that she overpaid are missing. The first file needn't even exist. A store with a file for each month could easily do this. Should it be refused, or both files be read?
2. **Purchases that are cut off at the end of a line, or empty, pass for complete.** With just the first two lines, Ann loses C and her refund, and the exit code is 0. With none, `--reader ann --brief` locks everything. Likewise, if the purchases come down a pipe, `--sales /dev/stdin` finds it used up and records no sale. Should the command be told how many records to expect?
3. **A rental that adds nothing is due in full.** Give A a `rental_price` of 3. If Ann has rented old episode 1 until June, and so can read all of A, renting A until February 10 is due 3 coins, with nothing overpaid. So are both of two rentals of A with the same end, as after a double click. Buying twice is given back. Should this be too?
4. **A rerun in another order can pay a refund twice, or never.** Ann buys old episode 3 twice, as a and b, for 3 paid coins each. In that order they get 0 and 1, and in the other order a gets the 1. A store that pays just the refunds with coins, once for each id, pays 2 coins where 1 is owed. Should the odd coins go by something that an export can't reorder?
5. **A map that leaves out a passage is accepted.** Without "wreck", Ann's p1 gets no refund for it, and B is at its list price. Should the map give each old episode's length, as a check?
6. **`can_read` believes a passage from another draft of the map.** For a reader who's granted A, it says yes to an unbought passage that the draft moves to A, and no to an owned one that the draft moves to a locked episode.
7. **Before the recut, `can_read` says no to a running rental that will have ended by the recut.** A store that starts to use statements early would lock it. README.md's proved rule said otherwise, and has been corrected.
8. **A sale that spent too little counts in full, and isn't flagged.** A sale of B for 0 coins makes it `"bought"`, with `due` 14. The statement doesn't show what was spent, so it looks just like one that was paid exactly.
9. **A rental with one second left is refunded as a purchase is.** Ann's p3, rented until a second after the recut, gets 2 paid coins and 1 promotional. One second shorter, it gets nothing.

NOTES.md's open question, on listing rented episodes in a brief statement, still needs an answer. The program departs from the ticket there, and following the ticket would lock Bo's running rental.

## 2027-01-09, of 205fd95
This review looked where the one above didn't. **It found one bug, which needs unlucky timing.**

### The bug: a purchase is lost without warning if its file is overwritten during a run
**Input.** A million readers each bought old episode 3. While the command reads them, a fresh export is written over the file, in place. The export has one record fewer at the top, and two more at the end. After `stet build`:

    rows() { seq $1 $2 | sed 's/.*/{"id":"p&","reader":"r&","episode":"3","tenure":"owned","spent":{"paid":8,"promotional":4}}/'; }
    rows 1000000 1999999 > tmp/live
    rows 1000001 2000001 > tmp/new
    tmp/main example/map.json example/policy.json tmp/live --brief > tmp/out &
    sleep 0.3  # The overwrite has to come while the purchases are being read.
    dd if=tmp/new of=tmp/live bs=1M conv=notrunc status=none
    wait $!; echo "exit $?"
    cut -d'"' -f4 tmp/out | grep -vxFf - <(seq -f 'r%.0f' 1000001 1999999)  # who has no statement

**The right answer** is the old file's statements, or the new file's, or a refusal. Readers r1000001 to r1999999 are in both files, so each must be granted C and refunded 2 paid coins and 1 promotional. SPEC.md says that a reader keeps every purchased passage, and README.md warns only of a file that's cut off.

**What it did.** It exited with 0 and no message, and one of those readers had no statement, so she lost C and her refund. It was a different reader each time, such as r1583089.

**How likely it is.** It happened on every run of the above, and with a plain `cp` if the command was suspended meanwhile. Otherwise `cp` was refused 45 times of 45, with exit code 2. When the lines were of different lengths, `dd` was refused 10 times of 10, for bad JSON that's in neither file. Renaming over the file, deleting it or appending to it is safe, and gives the old file's statements.

### What else was tried
- Input failed or came late: a reset socket, a folder, a descriptor that can't be read, a file emptied during the run, non-blocking pipes, and named pipes with a late writer. Output was closed, or ran out of room a byte before its end. Signals came while it read and wrote. Each run gave all of the statements, or an exit code that wasn't 0.
- 40,000 random corruptions of the four inputs caused no panic, and no invalid JSON was accepted. Nor were files padded with NULs, in UTF-16, or with two records on a line.
- 300,000 rental ends, in the years 1 to 9999 and with random offsets, matched Python's dates, in two time zones. Leap days and leap seconds were right too.
- Lopsided inputs each took under 2 seconds: one reader with a million purchases or sales, a million passages, 200,000 episodes, and a million readers of a short serial. Brief statements for 500,000 readers of 1,200 episodes took 11 seconds.
- From another project, a statement after each of 5,000 purchases never changed an earlier refund. A copied `Conversion` was independent. A brief statement that was read back from JSON gave the right `can_read` for 150,000 passages, on both sides of a rental's end.

### For the owner to decide
These are new, and the nine above are still open. They use the files in example/. The first three come from running again with an edited map or policy, which README.md doesn't warn of. Its promises about what's recorded later hold only while both stay the same.

1. **A new price changes what was due on past sales.** Cy buys B for 14 paid coins, and overpays nothing. If B's price is later cut to 7, his statement says that he overpaid 7, and README.md tells the store to give back the difference. If it's raised to 20, the 4 coins that Ann overpaid in sales.jsonl become 0. Should a sale carry the list price of its day, or must the map never change?
2. **An episode that was ever rented can't stop being rentable.** Give B a `rental_price`, record Cy's rental of it, and take the price out again. The command exits with 1 and prints nothing, even for `--reader ann`. Should past rentals still count?
3. **A small edit takes a grant away.** If C's `added_words` goes from 50 to 84, Ann's C goes from granted to quoted, at 0. With `"upgrade"`, moving `effective_at` to February 4 takes away the 1,000 words that Bo owned. Should README.md say that both files are fixed once statements have gone out?
4. **An empty reader id is a reader like any other.** If an export leaves `reader` as `""`, all such purchases and refunds go into one statement, and their real readers get nothing for them. `--reader ""`, as from an unset variable, also exits with 0. Should empty ids be refused?
