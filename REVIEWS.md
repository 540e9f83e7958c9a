# Reviews

## 2027-01-07, at 397128b: no bug found

What I tried, on the built program:

- 1,500 random feeds with amended, missed, void and impossible deliveries, against a scorer written for this review. Every cell of the new column, the impossible delivery, the kind of each cause, the count of differences and the exit code were right. So were the rows that `--recent` 0 to 3 kept of each.
- `--recent` with a missing, negative, fractional, huge, repeated or non-ASCII N, before and after FEED.
- The built-in match cut short at 634 places, given twice, arriving slowly, reached by a link or a pipe, and in CRLF, CR and UTF-16. Also the program's own output as a feed, a full disk, and closed input and output.
- Names in Indian scripts and with control characters, 18 digits of overs, and stray Python modules in the working folder.
- Long matches. 50 overs with every delivery amended took 2 s. 450 overs took 3 s with one in 50 amended, and 28 s with one in 5.

### For the owner to decide

None of these breaks a written rule, but each could hurt a user. The feeds use README.md's Kites and Owls.

1. **A row may not name every delivery that it takes to mend it** (NOTES.md says so). After `ball 1 out Asha`, `ball 2 out Bela`, `amend 2 runs 4`, `amend 1 wide 0`, Asha's row reads `0 (0) not out` against `4 (1) not out`, and names only delivery 2. With delivery 2 entered correctly, the row reads just the same, and names delivery 1. Should it name both?
2. **One early mistake can undo `--recent`** (NOTES.md's open question). On a 50-over innings of singles, `--recent 1` prints one "After over" row. Add `amend 1 runs 4`, and it prints all 50, since each differs. Should it leave out those that differ too?
3. **An `innings 2` before the first ball can't be repaired** (README.md says so). Every later delivery that isn't void is impossible, and no event can reach the first innings, so the feed has to be edited. Should validation refuse that line?
4. **An event can be lost in a comment, with no warning.** A lone carriage return doesn't end a line. So after `ball 1 runs 1`, the text `# really four`, CR, `amend 1 runs 4` leaves the total at 1, and the command says that the scorecards agree and exits with 0. It takes a feed with mixed line ends, and SPEC.md says to keep the old validation. Should such a line be refused?
5. **The old column can show a result that no match could have.** With `overs 1`, six dot balls, `innings 2`, three dot balls and a single, amend 7, 8 and 9 to `out Pia`, `out Sana` and `out Rani`. The old column has the Owls winning "by -1 wickets". That follows from the old scorer's three wickets, and the row is marked as differing, but the words are this command's. Should it word that another way?
