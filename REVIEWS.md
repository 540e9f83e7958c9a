# Reviews

## 2027-01-07, at 397128b: no bug found

What I tried, on the built program:

- 1,500 random feeds with amended, missed, void and impossible deliveries, against a scorer written for this review. Every cell of the new column, the impossible delivery, the kind of each cause, the count of differences and the exit code were right. So were the rows that `--recent` 0 to 3 kept of each.
- `--recent` with a missing, negative, fractional, huge, repeated or non-ASCII N, before and after FEED.
- The built-in match cut short at 634 places, given twice, arriving slowly, reached by a link or a pipe, and in CRLF, CR and UTF-16. Also the program's own output as a feed, a full disk, and closed input and output.
- Names in Indian scripts and with control characters, 18 digits of overs, and stray Python modules in the working folder.
- Long matches. 50 overs with every delivery amended took 2 s. 450 overs took 3 s with one in 50 amended, and 28 s with one in 5.

### For the owner to decide

None of these breaks a written rule, but each could hurt a user. The feeds use README.md's Kites and Owls.

1. **A row may not name every delivery that it takes to mend it** (NOTES.md says so). After `ball 1 out Asha`, `ball 2 out Bela`, `amend 2 runs 4`, `amend 1 wide 0`, Asha's row reads `0 (0) not out` against `4 (1) not out`, and names only delivery 2. With delivery 2 entered correctly, the row reads just the same, and names delivery 1. Should it name both?
2. **One early mistake can undo `--recent`** (NOTES.md's open question). On a 50-over innings of singles, `--recent 1` prints one "After over" row. Add `amend 1 runs 4`, and it prints all 50, since each differs. Should it leave out those that differ too?
3. **An `innings 2` before the first ball can't be repaired** (README.md says so). Every later delivery that isn't void is impossible, and no event can reach the first innings, so the feed has to be edited. Should validation refuse that line?
4. **An event can be lost in a comment, with no warning.** A lone carriage return doesn't end a line. So after `ball 1 runs 1`, the text `# really four`, CR, `amend 1 runs 4` leaves the total at 1, and the command says that the scorecards agree and exits with 0. It takes a feed with mixed line ends, and SPEC.md says to keep the old validation. Should such a line be refused?
5. **The old column can show a result that no match could have.** With `overs 1`, six dot balls, `innings 2`, three dot balls and a single, amend 7, 8 and 9 to `out Pia`, `out Sana` and `out Rani`. The old column has the Owls winning "by -1 wickets". That follows from the old scorer's three wickets, and the row is marked as differing, but the words are this command's. Should it word that another way?

## 2027-01-07, at 02af47a: no bug found

I looked where the review above didn't, on the built program:

- 4,000 random feeds with 2 to 11 players a side, 706 of them held at an impossible delivery. The old column matched legacy/ when that's run by itself. The deliveries named for each row, and their order, matched README.md's experiment done afresh. Every remark matched a model written for this review, including "is" and "has become".
- 1,500 of those feeds through the build from before `--recent` (1431fbf). The output and exit code were the same, as the ticket requires. The 15 given cases pass too.
- Players named "Total" and "After over 1", two teams with one name, names with joiners and direction marks, comments at the end of a line, and a late `innings 2`.
- An empty environment, other locales, PYTHONHOME and PYTHONPATH, the program reached by a link, a terminal as input, nonblocking pipes, and 24 runs at once. Killing the Python gives 101 and no report, and killing the command leaves no Python running.
- A 100 MB comment, 20,000 players, 100,000 wides, and 100,000 amendments of one delivery, which each took a second or less. 50 overs with every delivery amended five times took 3 s.

### For the owner to decide

The five above are still open. These two don't break a written rule either, and both come from the old validation, which SPEC.md says to keep. The feeds use the Kites and Owls, with `overs 1`.

6. **A comment at the end of a `players` line can add a batter and change the result, with no warning.** Give the Owls `players Pia, Rani, Sana # keeper, captain` and `bowlers Pia, Rani`. They get four batters, the last two being "Sana # keeper" and "captain". After a four, five dot balls, `innings 2` and a six, both columns say "Owls won by 3 wickets" where it should be 2, and the command exits with 0. README.md shows a comment, but doesn't say that it needs a line of its own. Should a `#` in a name be refused?
7. **One misspelled name stops every later scorecard, and no amendment can mend it** (NOTES.md says that the first refused line ends the run). `ball 1 out Ahsa` and then `amend 1 out Asha` prints only "line 8: Ahsa doesn't play for Kites", and exits with 2, so the feed has to be edited. The same goes for a wicket in the chase that's entered before `innings 2`. It also goes for a name that looks right: if ज़ोया is listed with U+095B and given out with U+091C U+093C, she "doesn't play for Kites". Should a later amendment be able to mend such a line, and should those two spellings match?

## The owner's answers

All seven are settled, and README.md has the rules. The lines in 4 and 6 are refused, the result in 5 is reworded, and the two spellings in 7 match. The rest stay as they were.
