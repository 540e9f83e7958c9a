# Ball by Ball, Twice

This command shows where an older Python cricket scorer goes wrong when a live score is corrected. The old scorer patches an amended delivery and leaves what followed it. A new scorer, written in Stet, scores the match again, which repairs the later batters, bowlers and on-screen totals.

You give the command a *feed*, which is a text file that lists a match's teams, deliveries and corrections. It validates the feed with the old scorer's code, gives it to both scorers, and prints their scorecards side by side, with the deliveries responsible for each difference.

## Scoring a match

You need Stet, Python 3.11 or later, and a C compiler. In the project's folder, this builds the command as tmp/main:

    stet build

Save this feed as match.txt. Its first ball was entered as a single, and turned out to be a two.

    overs 2
    team Kites
    players Asha, Bela, Charu
    bowlers Charu, Bela
    team Owls
    players Pia, Rani, Sana
    bowlers Sana, Rani
    ball 1 runs 1
    ball 2 runs 4
    amend 1 runs 2

Then score it:

    tmp/main match.txt

It prints this report:

    Kites v Owls, 2 overs a side

    Delivery 1 is amended from 1 run to 2 runs.

    Kites         Old scorer               New scorer               Responsible
    Asha          2 (1) not out            6 (2) not out            delivery 1
    Bela          4 (1) not out            0 (0) not out            delivery 1
    Charu         -                        -
    Extras        0                        0
    Total         6/0 (0.2)                6/0 (0.2)
    Sana bowling  0 for 6 (0.2)            0 for 6 (0.2)
    Rani bowling  0 for 0 (0.0)            0 for 0 (0.0)
    On the field  Sana to Bela, with Asha  Sana to Asha, with Bela  delivery 1

    Result        Kites batting            Kites batting

    The scorecards differ in 3 rows.

After a two, Asha was still on strike, so the four was hers. The old scorer has left it with Bela. A batter's cell gives the runs and the balls faced, a total gives the runs, wickets and overs, and a bowler's cell gives the wickets, runs and overs.

To read the feed from standard input, give `-` in place of the file. With neither, the command scores a longer invented match, matches/monsoon-cup.txt, which is built in.

The command exits with 0 if the scorecards agree, 1 if they differ or a delivery is still impossible, and 2 if an option is wrong, the feed is refused or can't be read, or the output can't be written. If the Python crashes, it exits with 101.

## The feed

A feed begins with the overs and the two teams, as above, and then has a line for each event. `ball` enters the next delivery, `amend` gives an earlier one a new outcome, `missed` enters one late, and `innings 2` begins the chase. These events could follow the same teams:

    ball 1 runs 1
    ball 2 out Asha
    # It was really two, which makes that wicket possible.
    amend 1 runs 2
    ball 3 out Charu
    innings 2
    ball 4 wide 0

The first team bats first. Players bat in the order listed, and bowlers take overs in turn. Deliveries are numbered from 1 as they're entered, through the whole match, legal or not. `ball`, `amend` and `missed` take one of these outcomes, where N is from 0 to 6:

| Outcome | Legal | Scores |
|-|-|-|
| `runs N` | yes | N to the striker |
| `out NAME` | yes | a wicket for the bowler |
| `wide N` | no | 1 + N extras |
| `noball N` | no | 1 extra, and N to the striker |
| `void` | | nothing, as it was entered by mistake |

An over is six legal balls. The batters swap ends when N is odd, and the strike changes after each over. An innings ends when its overs are bowled, one batter is left, or the chase passes the first total.

A margin of victory is never less than 1. The old scorer's patches can leave a side past its target and all out, and its result then reads "Owls won with no wickets left".

A delivery is impossible if its innings is over, if it's in the chase and the first innings isn't over, or if it dismisses someone who isn't on strike. The new scorer names it and holds the score there. It keeps the later deliveries, and scores them once an amendment or a missed delivery mends the match.

## Comments, line ends and names

A comment is a line whose first text is `#`, and it may have more of them. Any other line that has a `#` is refused, with "a comment needs a line of its own". So no name can have one.

Lines are ended and counted by line feeds. A line, even a comment, is refused if it has a carriage return, vertical tab, form feed, U+0085, U+2028 or U+2029 with text somewhere before it and somewhere after it. The message is "a stray line break is inside this line". White space isn't text, so CRLF feeds work.

Spellings of a player's name that Unicode calls canonically equivalent are one name: in `players`, in `bowlers`, and after `out` in any event. The report always spells it as the `players` line does. Two such spellings in one list get "a name is listed twice". Nothing looser matches, so case, accents and joiners still count.

The first refused line is named on standard error, nothing is printed on standard output, and the exit code is 2. Within a line, a stray break is reported first, then a `#`, and then any other fault. No amendment can mend a refused line, so a misspelled name is mended by editing the feed.

## A missed delivery

A delivery that was left out can be entered late, beside one that has been entered:

    ball 1 runs 4
    ball 2 runs 2
    missed 3 after 1 runs 1
    missed 4 before 1 wide 0
    ball 5 runs 0

These were played in the order 4, 1, 3, 2, 5. `missed N before M OUTCOME` and `missed N after M OUTCOME` take the next number, as `ball` does. The delivery belongs to M's innings, even after `innings 2`. It goes immediately before or after M, so of two entered after M, the newer comes first. M may be void, missed or unscored. A `ball` always goes last. A missed delivery can be amended like any other, and each delivery is always named by its own number.

The new scorer scores in the order of play. The old one takes a missed delivery as the next ball of its innings, or drops it if that innings is over.

If an amendment leaves the first innings a ball short during the chase, enter the owed ball as missed. If `innings 2` came too early, make the misplaced deliveries void, and enter them as missed. Here delivery 12 was really the last of the first innings:

    ball 11 runs 0
    innings 2
    ball 12 runs 4
    amend 12 void
    missed 13 after 11 runs 4

An innings with no delivery has no M to name. So if `innings 2` came before the first ball, nothing can be entered in the first innings, and it's mended by editing the feed.

## Who is responsible

The old scorer is run again with one more amended or missed delivery entered correctly each time, earliest in the order of play first, and a row is blamed on those that change it. So a row names that delivery, and not the later ones that went to the wrong batter. Where mistakes interact, which of them are named depends on that order, and entering just the named deliveries correctly may not make a row agree. `delivery 9 (missed)` was entered late, and may have been amended too. `delivery 9 (impossible)` means that the old scorer went on where the new one stopped. `delivery 9 (scored differently)` would mean that they disagree even with nothing amended or missed.

The time grows with the deliveries times the amended and missed deliveries. A 50-over match with all 600 amended takes about two seconds, and one with 598 missed takes no longer.

## Fewer over totals

A report has an "After over" row for every over. This option shortens that list:

    tmp/main --recent N [FEED]

Each innings keeps its last N "After over" rows, and leaves out the earlier ones on which the scorers agree. An earlier one that differs stays, because every difference is printed. N is a whole number, and may be 0. The option may come before or after FEED.

The rows keep their over numbers, and nothing marks a gap. The columns may get narrower, but the rest of the report and the exit code don't change.

## What's proved

The proofs cover the Stet code in src/, and src/laws.stet has the rules of the game that they use. They say what's true of a report when there is one.

**The new scorer**

- Each delivery changes the figures as described above. Its runs go to the striker or to extras, and are charged to the bowler. The strike changes on odd runs and after an over, a wicket brings in the next batter, the bowlers take turns, and each over's total is the score as it ended.
- The team total always equals the batters' runs plus extras. That holds for the numbers in the cells too, counting `-` as no runs. The bowlers' runs, balls and wickets add up to the innings' figures.
- An illegal delivery never advances the over or changes the bowler, and a legal one always counts as one ball.
- A delivery is called impossible exactly when it's one of those described above, and for a true reason. Either every delivery is scored, or the first impossible one in the order of play is named. An amendment never makes an earlier delivery impossible.
- No run of a scored delivery is lost, made up or given to the other side. A batter who's out never bats again, no side gets more than its overs, and the chase has no runs or balls until the first innings is over.
- An amendment replaces the outcome of the delivery that it names, and no other delivery's.
- A missed delivery goes immediately before or after the one that it names. It never changes the others' numbers, outcomes, innings or order, and never makes one played before it impossible.

**The command**

The proofs follow each row as far as its cells, before those are laid out as a table.

- Nothing is scored unless the old scorer's validation has accepted the feed.
- The new scorecard is exactly that of the match entered correctly: each delivery once, in the order of play, as it was last amended. It's compared with the old scorer's card for the feed as it came.
- Every row that reads differently on the two cards is found, and is given both its cells and at least one cause. A row that agrees has no cause.
- A delivery is blamed as amended, missed or impossible only if it was. One that was both missed and amended counts as missed.
- `--recent` leaves out nothing but "After over" rows that agree, and without it none is left out. The rows that stay keep their cells, causes and order.
- Once both innings are over on a card, its result says that the side with more runs won, or that it's a tie.
- A result's margin is never less than 1, on either card. Once both innings are over, it says "won with no wickets left" just when the chase has won and the margin would be 0 or less.
- If the new scorer stopped at an impossible delivery, the report says so, with that delivery's number.
- Unless there's an error, the whole report is printed. The exit code that `main` is given is then 0 if no row differs and no delivery is impossible, and otherwise 1, with or without `--recent`.

## What's only tested

These have tests, and no proof:

- That a good feed always gets a report, and not an error or a crash.
- That a missed delivery is in the same innings as the one that it names, since the Python decides that.
- That every difference names a delivery, and that it's the one responsible.
- That the printed table has every row, beside the right name and under the right heading.
- That each cell shows the right figures from its card, and that different figures read differently. That includes the exact margin of a win, and the result of an unfinished match.
- Which of the rows that agree are printed, and the order of the rows.
- The wording and order of the causes, the remarks on each amendment and missed delivery, the words that say why a delivery is impossible, and the last line, which counts the rows that differ.
- That `--recent` keeps the last N over totals, leaves out the earlier ones that agree, and leaves the title, the remarks and the closing lines as they are.
- Reading the options and the feed, the error messages, and the last step, in which `main` passes the exit code on.
- That no comment becomes part of a name or hides an event, and that equivalent spellings are one name. Comments and line breaks are tried at every place in every kind of line. Every character that has another spelling is tried wherever a name can go, except that only some Hangul syllables are.
- That the old scorer's printed total adds up, and that the matches it's given to find the causes would pass its validation.

Invented matches with late amendments and missed deliveries are checked against what the old scorer gives when they're entered correctly. Feeds that are valid but make no sense are checked for a missed difference after every event. Each printed cell is checked against its scorer's figures, and each delivery that's blamed against what happens when it's put right. Reports with `--recent` are checked line by line against the whole report.

Nothing is proved about the Python in legacy/, including its validation. It runs in a sandbox with no access to your files or the network. On every run, the command checks that the Python's answers have the right types, that each ball and missed delivery takes the next number, and that each amendment names a delivery that has been entered.
