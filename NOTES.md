# Notes

## Open questions
- Should a comment also be refused if it goes on after a rarer line break, such as U+0085, U+2028 or a form feed? Rule 16 suggests so, but the owner's refusal names only CR. So those are ordinary characters in a comment, and a season that's pasted after one is skipped with it.

## Rules that must always hold
1. A goal counts as three points, and the higher total wins, whatever the penalties.
2. A drawn knockout match and its replays fill one place in the bracket, and no other matches share a place. A drawn group match isn't replayed, and nor is a match with a shoot-out.
3. A team that plays on after its last permitted defeat is always flagged, even in a group match and whichever spelling of its name it plays under, and a team that's still in never is.
4. Every match between two teams is in exactly one group or one tie.
5. No bracket or table is printed unless the old reader finds the same groups, matches and winners.
6. Champions are always the only team left in and, if any tie was played, won in the main draw's last round. Such a team is always named.
7. A tie that's called the Final was won by the champions.
8. A late `BYE` line adds its own flag, and changes nothing else in its season's report.
9. Apart from `--help`, exit code 0 means that at least one season was checked, and that nothing was flagged.
10. A team that its group put out is never champions, and is flagged whenever it plays another team in the knockout.
11. A table doesn't depend on the order of its group's matches, or on which team is written first.
12. Outside a group match, a shoot-out settles level scores, and a team beaten on penalties is treated just like any other beaten team.
13. Penalties never change a group's table.
14. A shoot-out after unequal totals, and a repeated score between the same two teams, are always flagged.
15. In a back-door season, every team whose first tie is after round 1 has either a bye or a flag.
16. A comment never hides a season.

## Other rules
- The next meeting of two teams that drew in the knockout is their replay, however late it comes. It may be drawn too, or be a walkover.
- Two teams that meet again after a shoot-out start a new tie.
- A tie is placed by the results before its first match. So a team that plays someone else before a replay isn't beaten until it loses that replay.
- A tie is in the round after the later of its teams' last rounds. One that gives no second chance is shown in the round just before its winner's next.
- A beaten team rejoins the main draw when it meets a team that's still there. That tie comes after round N of `back door N`, or after as many rounds as a knockout would take, if that's fewer. So an N above that number gives an unbeaten finalist a second chance too.
- A beaten team may rejoin without playing a second-chance round, since it may have had a bye there.
- A season may have as many main rounds as a knockout of its stated teams, with or without groups, and N more with `back door N`.
- A last round of more than one tie is numbered, even in a season with champions.
- An accent is a mark that Unicode can part from its letter, and that belongs to no one script. So `ø` and `ł` are letters of their own.
- A team's match against itself is left out of the draw, and is neither a defeat nor playing on. The team still counts as one of the season's, so if that's its only match, it's still in.
- A team's match against itself is never a group match or a tie. It does make a bye below it late. It gets no flag but its own, even if it's typed twice or has a shoot-out.
- Who won their match separates two teams only if no third has the same points. It isn't tried again for two that are still level after For.
- At one line, the last flags are those for a shoot-out, for starting after round 1, for a repeat and for not qualifying, in that order, with the home team's first.
- `back door 0` is a knockout, so it may have groups. Two groups may have the same name.
- Like `SEASON` and `BYE`, `GROUP` is reserved only as a line's first field, and only in capitals.
- A bracket of more than 12 rounds is printed as a list.
- Reading stops at the first bad line, and then no season is printed. That line is reported even if the archive has no season.
- A line with both a blank name and another mistake is refused for the other mistake.
- A comment that isn't UTF-8 is refused for that, even if it has a lone CR too.
- Only LF ends a line, with or without a CR before it.
