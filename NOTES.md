# Notes

## Open questions about the spec
- **Does an amendment stand when it makes a later delivery impossible?** Here it does. The later delivery is named, and the score is held just before it until another amendment mends it. Refusing the amendment would leave no way to correct two deliveries that depend on each other.
- **Who bowled a delivery that an amendment moves into another over?** Here, that over's bowler. The feed says only what happened to each ball, and the scorer works out who faced it and who bowled it. So a bowler is repaired, and never makes a delivery impossible.
- **Which delivery is responsible when several amendments touch one row?** Here, each one that makes a lasting change to the row when the amended deliveries are put right one at a time, earliest first. Amendments that cancel out aren't named, unless one to a delivery between them changes the row too. One whose effect is hidden by a later mistake isn't named, so entering just the named deliveries correctly doesn't always make the row agree. The alternative is to name a smallest set that does, which takes a search for each row, and may have several answers.
- **Can a delivery that was missed be added later?** Not here, since the spec speaks only of amending one. One that was entered by mistake can be made void. So if a legal ball of the first innings is amended to a wide after the chase has begun, and that leaves the innings a ball short, none of the chase is scored while the amendment stands. Nor can an `innings 2` that came too early be taken back. The alternatives are to let a short innings stand, or to add events that the old scorer's validation doesn't have.

## Rules that must always hold
1. The team total always equals the batters' runs plus extras.
2. An illegal delivery never advances the over.
3. An amended match gives exactly the scorecard of one entered correctly, or names the later delivery that has become impossible.
4. Neither scorer is given an event that the old scorer's validation refuses.
5. Every difference between the scorecards is printed, with a delivery that's responsible for it.

## Other rules
- The first line that validation refuses ends the run, and no scorecard is printed.
- A no-ball counts as a ball faced, and a wide doesn't. Both are charged to the bowler in full.
- All of a winning delivery's runs count.
- A new batter takes the dismissed striker's end.
- A void entry is never impossible, and keeps its number and its innings, so it can be amended back.
- A feed may stop at any point in the match. The chase isn't printed until either scorer has a run or a legal ball in it, or the two differ about it.
- The scorecards are compared as they're worded. So who was on strike when an innings ended isn't a difference.
- If a bowler's name has the word "to" in it, a comma follows it in "On the field", so that different players never read the same.
- Names are matched exactly, except that a run of spaces counts as one. A player's name can't have a comma.
- The old scorer's faults are kept on purpose: it only patches amendments, silently drops a delivery after its innings is over, and never finds one impossible.
