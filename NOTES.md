# Notes

## Open questions
- Should a dash other than `-` be left out of a name too? A word processor may turn `Glenroe - Ardmore` into `Glenroe – Ardmore`. Today that's another team, so a beaten team isn't flagged for playing on under it.

## Rules that must always hold
1. A goal counts as three points, and the higher total wins.
2. A drawn match and its replays fill one place in the bracket, and no other matches share a place.
3. A team that plays on after its last permitted defeat is always flagged, whichever spelling of its name it plays under, and a team that's still in never is.
4. No match between two teams goes missing from the draw, or is in it twice.
5. No bracket is printed unless the old reader finds the same matches and the same winners.
6. Champions are always the only team left in and, if any tie was played, won in the main draw's last round. Such a team is always named.
7. A tie that's called the Final was won by the champions.
8. A late `BYE` line adds its own flag, and changes nothing else in its season's report.
9. Apart from `--help`, exit code 0 means that at least one season was checked, and that nothing was flagged.

## Other rules
- The next meeting of two teams that drew is their replay, however late it comes. It may be drawn too, or be a walkover.
- A tie is placed by the results before its first match. So a team that plays someone else before a replay isn't beaten until it loses that replay.
- A tie is in the round after the later of its teams' last rounds. One that gives no second chance is shown in the round just before its winner's next.
- A beaten team rejoins the main draw when it meets a team that's still there. That tie comes after round N of `back door N`, or after as many rounds as a knockout would take, if that's fewer. So an N above that number gives an unbeaten finalist a second chance too.
- A beaten team may rejoin without playing a second-chance round, since it may have had a bye there.
- A season may have as many main rounds as a knockout of its stated teams, and N more with `back door N`.
- A last round of more than one tie is numbered, even in a season with champions.
- An accent is a mark that Unicode can part from its letter, and that belongs to no one script. So `ø` and `ł` are letters of their own.
- A team's match against itself is left out of the draw, and is neither a defeat nor playing on. The team still counts as one of the season's, so if that's its only match, it's still in.
- A bracket of more than 12 rounds is printed as a list.
- Reading stops at the first bad line, and then no season is printed. That line is reported even if the archive has no season.
- A line with both a blank name and another mistake is refused for the other mistake.
- Only LF ends a line, with or without a CR before it.
