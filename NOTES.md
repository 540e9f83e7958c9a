# Notes

## Rules that must always hold
1. The team total always equals the batters' runs plus extras.
2. An illegal delivery never advances the over.
3. A match with amended or missed deliveries gives exactly the new scorecard of one entered correctly in the order of play, or names the first delivery in that order that's impossible.
4. Neither scorer is given an event that the old scorer's validation refuses.
5. Every difference between the scorecards is printed, with a delivery that's responsible for it. So `--recent` only leaves out "After over" rows that agree, and apart from the spacing, it changes nothing else in the report or the exit code.
6. Entering a missed delivery never changes the others' numbers, outcomes, innings or order, and never makes one played before it impossible.
7. In a feed that's accepted, no comment becomes part of a name, and no event is hidden behind a line break in a comment.
8. Writing a player's name in an equivalent spelling, anywhere but in `players`, never changes the report or the exit code.
9. A margin of victory is never less than 1, in either column.

## Other rules

### Reading the feed
- White space is what Unicode calls white space, and U+001C to U+001F. A byte-order mark at the start of the feed isn't text either.
- In a name, a run of white space counts as one space. A player's name can't have a comma.
- A name that's refused is quoted as its own line spells it. If both teams list one name, each keeps its own spelling.
- Validation checks `missed N before M OUTCOME` from left to right, and gives the first fault. M has to have been entered already, so it can't be N.

### Scoring
- A no-ball counts as a ball faced, and a wide doesn't. Both are charged to the bowler in full.
- All of a winning delivery's runs count.
- A new batter takes the dismissed striker's end.
- A delivery that's moved into another over goes to that over's bowler.
- A void entry is never impossible, and keeps its number and its innings, so it can be amended back.
- An amendment or a missed delivery stands even if it makes a delivery impossible, or is impossible itself.
- The old scorer silently drops a delivery after its innings is over, and never finds one impossible.

### The report
- An amendment or a missed delivery that changes which delivery is impossible, or why, is followed by an indented remark. It says "has become impossible" if that delivery was being scored just before the event, and otherwise "is impossible".
- A feed may stop at any point in the match. The chase isn't printed until either scorer has a run or a legal ball in it, or the two differ about it.
- If a bowler's name has the word "to" in it, a comma follows it in "On the field", so that different players never read the same.
- For `--recent N`, an innings' last N "After over" rows are counted whether they agree or differ, and include an over that only one scorer has finished.

### Blame
- The scorecards are compared as they're worded. So who was on strike when an innings ended isn't a difference, and a delivery isn't blamed for a result that reads "with no wickets left" with it or without it.
- Mistakes that cancel out aren't named, unless one between them changes the row too. One whose effect is hidden by a later mistake isn't named.
- In finding the causes, a `missed` event is about N and not M. So it's kept if N was scored, even if M wasn't.
