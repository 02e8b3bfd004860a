# Reviews

## 2027-01-09, of 8f19ee0
**No bug was found.**

### What was tried
- The built command agreed with a separate model, using exact fractions, on 3,000 random recuts, both full and brief (22,254 statements). They had every kind of policy, repeated purchases, rentals that end within a microsecond of the recut, sales, odd ids, and amounts up to 2^63 - 1.
- About 100 odd inputs and arguments were each read rightly or refused: tenures, times, numbers, repeated fields, byte-order marks, CRLF, bad UTF-8 and deep nesting.
- The example's purchases were cut at every byte, given twice, reached through a link, and sent down a pipe that stalled for 35 seconds. Standard input was closed, files were swapped, and the output was piped back in.
- Another project added the library as README.md says, and got the documented answers.
- With 5,000 old episodes that all lose text, 2.5 million purchases took 8 seconds and 750 MB. Brief statements for 100,000 readers took 11 seconds.

### For the owner to decide
README.md or NOTES.md allows each of these, but each could hurt a reader or the store. The likeliest to hurt come first. They use the files in example/.

1. **A second `--sales` drops the first file without a word.** With `--sales example/sales.jsonl --sales more.jsonl`, the exit code is 0, but Ann is quoted 10 coins for B, which she has bought, and the 4 coins that she overpaid are missing. The first file needn't even exist. A store with a file for each month could easily do this. Should it be refused, or both files be read?
2. **Purchases that are cut off at the end of a line, or empty, pass for complete.** With just the first two lines, Ann loses C and her refund, and the exit code is 0. With none, `--reader ann --brief` locks everything. Likewise, if the purchases come down a pipe, `--sales /dev/stdin` finds it used up and records no sale. Should the command be told how many records to expect?
3. **A rental that adds nothing is due in full.** Give A a `rental_price` of 3. If Ann has rented old episode 1 until June, and so can read all of A, renting A until February 10 is due 3 coins, with nothing overpaid. So are both of two rentals of A with the same end, as after a double click. Buying twice is given back. Should this be too?
4. **A rerun in another order can pay a refund twice, or never.** Ann buys old episode 3 twice, as a and b, for 3 paid coins each. In that order they get 0 and 1, and in the other order a gets the 1. A store that pays just the refunds with coins, once for each id, pays 2 coins where 1 is owed. Should the odd coins go by something that an export can't reorder?
5. **A map that leaves out a passage is accepted.** Without "wreck", Ann's p1 gets no refund for it, and B is at its list price. Should the map give each old episode's length, as a check?
6. **`can_read` believes a passage from another draft of the map.** For a reader who's granted A, it says yes to an unbought passage that the draft moves to A, and no to an owned one that the draft moves to a locked episode.
7. **Before the recut, `can_read` says no to a running rental that will have ended by the recut.** A store that starts to use statements early would lock it. README.md's proved rule said otherwise, and has been corrected.
8. **A sale that spent too little counts in full, and isn't flagged.** A sale of B for 0 coins makes it `"bought"`, with `due` 14. The statement doesn't show what was spent, so it looks just like one that was paid exactly.
9. **A rental with one second left is refunded as a purchase is.** Ann's p3, rented until a second after the recut, gets 2 paid coins and 1 promotional. One second shorter, it gets nothing.

NOTES.md's open question, on listing rented episodes in a brief statement, still needs an answer. The program departs from the ticket there, and following the ticket would lock Bo's running rental.
