# Notes

## Rules that must always hold
1. A goal counts as three points, and the higher total wins.
2. A drawn knockout match and its replays fill one place in the bracket, and no other matches share a place. A drawn group match isn't replayed.
3. A team that plays on after its last permitted defeat is always flagged, even in a group match and whichever spelling of its name it plays under, and a team that's still in never is.
4. Every match between two teams is in exactly one group or one tie.
5. No bracket or table is printed unless the old reader finds the same groups, matches and winners.
6. Champions are always the only team left in and, if any tie was played, won in the main draw's last round. Such a team is always named, and a tie that's called the Final was won by it.
7. A late `BYE` line adds its own flag, and changes nothing else in its season's report.
8. Apart from `--help`, exit code 0 means that at least one season was checked, and that nothing was flagged.
9. A team that its group put out is never champions, and is flagged whenever it plays another team in the knockout.
10. A table doesn't depend on the order of its group's matches, or on which team is written first.
11. A shoot-out settles level scores in the knockout, and nothing else. Its loser is treated just like any other beaten team, and no replay follows, so the teams' next meeting starts a new tie. Penalties never overturn a higher total or change a group's table, and a shoot-out between two teams whose totals differ is always flagged.
12. A repeated score between the same two teams is always flagged.
13. In a back-door season, every team whose first tie is after round 1 has either a bye or a flag.
14. A comment never hides a season behind a CR.

## Other rules
**Reading**
- `SEASON`, `GROUP` and `BYE` are reserved only as a line's first field, and only in capitals.
- Reading stops at the first bad line, which is reported even if the archive has no season. Of two mistakes in that line, bytes that aren't UTF-8 are reported before any other, such as a lone CR in a comment, and a blank name after any other.
- An accent is a mark that Unicode can part from its letter, and that belongs to no one script. So `ø` and `ł` are letters of their own.

**Groups**
- `back door 0` is a knockout, so it may have groups.
- Two groups may have the same name.
- Who won their match separates two teams only if no third has the same points. It isn't tried again for two that are still level after For.

**Ties and rounds**
- The next meeting of two teams that drew in the knockout is their replay, however late it comes. It may be drawn too, or be a walkover.
- A tie is placed by the results before its first match. So a team that plays someone else before a replay isn't beaten until it loses that replay.
- A tie is in the round after the later of its teams' last rounds. One that gives no second chance is shown in the round just before its winner's next.
- A beaten team rejoins the main draw when it meets a team that's still there. It needn't have played a second-chance round, since it may have had a bye there.
- In `back door N`, an N above the number of rounds that a knockout would take gives an unbeaten finalist a second chance too.
- A season may have as many main rounds as a knockout of its stated teams, and N more with `back door N`.
- A team's match against itself is never a group match, a tie, a defeat or playing on. It gets no flag but its own, even if it's typed twice or has a shoot-out. It does make a bye below it late, and the team counts as one of the season's, so if that's its only match, it's still in.

**Printing**
- A last round of more than one tie is numbered, even in a season with champions.
- A bracket of more than 12 rounds is printed as a list.
- Flags are in the order of their lines. At a heading, the order is the number of teams, the title, and then skipped rounds. At a match, it's playing on, playing before a replay, a missing replay, an unused second chance, a round too many, a shoot-out, starting after round 1, a repeat, and then not qualifying. Of two flags of one kind, the home team's is first.
