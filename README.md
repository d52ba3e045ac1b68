# County Championship Draw Rebuilder

Rebuilds the brackets of Gaelic football championships from the county board's flat list of results, with its groups, replays, shoot-outs, walkovers and second chances, and flags the results that don't fit each season's stated structure. It replaces the reader in the old Python module, legacy/results_archive.py, and checks every group, match and winner against that reader on each run.

## Running it
Building needs Python 3.11 or later and a C compiler. The program needs the folder main.foreign that's built beside it.

    stet build
    tmp/main samples/county.txt
    tmp/main --list samples/county.txt    # one round below another, for a narrow screen

An archive such as this:

    SEASON | 1998 Senior | 4 teams | knockout
    Ballybeg | 1-12 | Kilmore  | 0-15
    Glenroe  | scr  | Ardmore  | w/o
    Kilmore  | 0-10 | Ballybeg | 2-08
    Ardmore  | 3-01 | Ballybeg | 0-09

prints:

    1998 Senior
    4 teams, knockout

    Semi-finals             Final
    Ballybeg 1-12, 2-08 ─┐
                     [1] ├─ Ballybeg 0-09 ─┐
    Kilmore  0-15, 0-10 ─┘                 │
                                       [3] ├─ Ardmore
    Glenroe  scr ────────┐                 │
                     [2] ├─ Ardmore  3-01 ─┘
    Ardmore  w/o ────────┘

    Champions: Ardmore

Second-chance rounds get a bracket of their own. A note such as `(lost 1)` or `(won 5)` gives the tie that a team came from.

The exit code is 0 if at least one season was checked and everything fits, 1 if anything is flagged, 2 if the archive can't be read or has no season, or if the output can't be written, and 3 if the old reader disagrees or fails. It's also 2 if the command line is wrong or main.foreign is missing.

## The archive
It's UTF-8 text, with each season's matches in order below its heading. Blank lines and lines that begin with `#` are skipped, and a number has at most four digits. Only LF ends a line, with or without a CR before it, so a comment is refused if a CR in it is followed by anything but spaces, tabs and CRs.

    SEASON | title | 8 teams | knockout       One defeat puts a team out.
    SEASON | title | 8 teams | back door 2    A team first beaten in rounds 1 to 2 has a second chance.
    GROUP | name | top 2 | team | team ...    A round-robin group, whose top 2 go on to the knockout.
    BYE | team                                The team starts in round 2.
    team | 1-12 | team | 0-15                 Goals and points.
    team | 1-12 (3) | team | 0-15 (4)         The same, with each team's penalties in a shoot-out.
    team | w/o | team | scr                   A walkover to the team marked w/o.

A season is a knockout or has a back door. List the byes of a back-door season, or else a team that had one is flagged for starting after round 1, and two that both had one will seem to meet in round 1. A knockout doesn't need them. A bye goes anywhere above its team's first match, not counting group matches, and one in a later round isn't listed.

Within a season, names are one team if they're the same apart from case, accents, spaces, full stops, dashes of any kind, minus signs, apostrophes and invisible characters, as with `Cill Mhór` and `CillMhor`, or `St. Mary's` and `St Marys`. A dotless `ı` counts as `i`, with or without an accent. A team is printed as it's first spelled, which for a team in a group is in its `GROUP` line. A name that has nothing else in it is refused.

## Shoot-outs
After a shoot-out, each score is followed by one space and that team's penalties, in brackets. The line is refused if just one score has them, if the two numbers are equal, or if they follow `w/o` or `scr`.

The team that scored more penalties wins the tie, in its first match or in a replay, and no replay follows. The other is beaten as by any defeat, with a second chance if the back door gives one. Penalties are printed after each score, and `--list` says:

    Kilmore 0-15 (4) beat Ballybeg 1-12 (3) on penalties

In a group match they're printed too, but count for nothing in the table or its tie-breaks.

Penalties never overturn a higher total. After scores that aren't level they're printed, but the match is flagged, and is never listed as won `on penalties`.

## Groups
`GROUP` lines go straight below a `knockout` heading, before any bye or match. One is refused if it's anywhere else, has fewer than two teams, has a `top` outside 1 to its number of teams, or names a blank team or one that's already in that season's groups.

The first meeting of two teams of one group is their group match, wherever it's listed, and it isn't replayed. All other matches, and byes, belong to the knockout, which is rebuilt as if the group matches weren't there. A team in no group starts in the knockout. Each group is printed above it:

    Group A, top 2
      Ballybeg 1-09 drew with Kilmore 0-12
      Ballybeg 1-11 beat Glenroe 0-07
      Kilmore 0-11 beat Glenroe 1-07
      Pos  Team      P  W  D  L  For  Against  Pts
        1  Ballybeg  2  1  1  0   26       19    3  Q
        2  Kilmore   2  1  1  0   23       22    3  Q
        3  Glenroe   2  0  0  2   17       25    0

A win gives 2 points, and a draw 1. For and Against count a goal as three, and a walkover is a win and a defeat with no score. Teams that are level on points are separated by:

1. who won their group match, if exactly two are level;
2. then For minus Against;
3. then For.

If any of the level teams gave or had a walkover in the group, steps 2 and 3 count only the matches among those teams, though full totals are printed. Teams that are still level share a position, and are printed in their `GROUP` line's order.

Every team whose position is within `top N` qualifies, and is marked `Q`. So teams that share the last such position all go on, and their play-off is a knockout tie. The rest are out. But until the knockout has a tie, a group with a match missing marks nobody and puts nobody out.

## The champions
The champions are the only team left in, provided that it won a tie in the last round of the main draw. A replay, a shoot-out or a walkover will do, and in a season with no ties, being the only team left in is enough. So a finished league with `top 1` needs no final.

Otherwise the archive can't settle who won. There's no `Champions:` line, the rounds are numbered, and the season's heading is flagged.

## Limits
- Names that differ in a letter or a digit are different teams, such as `Kilmore` and `Kilmore B`, or `St Marys` and `Saint Marys`. So are those that differ in other punctuation, such as a slash. A beaten team that returns under such a name isn't flagged for playing on.
- A stray match that makes a round after the real final withholds the title too.
- Two back-door survivors who meet are shown in a second-chance round, even if they met on rejoining the main draw, since the results look the same. A tie that follows theirs may then be shown in too early a round.
- A beaten team can't rejoin the main draw until round N of `back door N` is over. A tie between it and an unbeaten team is placed after that round, even if it was really played earlier. If a knockout of the stated teams would take fewer than N rounds, it only waits for that many.
- The heading doesn't say how many second-chance rounds there are, so any number fits.
- There's one order of tie-breaks, and a season can't state another.
- The teams of a group meet once. A second meeting is taken for a knockout tie.
- A missing group match is filled by a later meeting of its teams, even if that was really in the knockout.
- Likewise, a tie that's missing from round 1 of a back-door season is filled by its teams' next meeting, if neither plays anyone else first.
- A result that really happened twice is flagged, and a walkover that's typed twice isn't.
- Relegation play-offs need their own `SEASON` heading, or their teams are flagged for not qualifying.
- A season with groups may have only as many rounds as a knockout of all its stated teams. So play-offs between teams sharing a position can be flagged as a round too many.
- A bye after round 1 can't be listed. Two teams that both had one seem to meet a round early, so the loser may be given a second chance that it didn't have.
- U+0085, U+2028 and a form feed don't end a line, so whatever follows one in a comment is skipped with it, even a season.
- A `GROUP` or `BYE` line can take what follows a lone CR for teams' names.
- A file that's cut short inside its last score can read as a lower score.
- A bye for a team that its group put out isn't flagged.
- Storing a season doesn't check for blank names or a team twice in the groups, moves late byes to the top, and can leave half a line if the write fails.

## What's flagged
- A team that plays on after its last permitted defeat, at each match that it plays, even in its group. Its results still count, so a team that it beats is beaten.
- A team that its group put out, at each knockout match that it plays with another team. Its results still count too.
- A group with a match missing.
- A knockout draw that's never replayed, and a team that plays someone else before its replay.
- A second chance that's never used.
- A round that gives a second chance, if it has no tie though a later round does.
- More rounds than the structure allows, or a different number of teams than it states.
- A season that doesn't end with just one team left in, or whose only team left in didn't win in the last round.
- A team that's listed against itself.
- A late bye, which is a `BYE` line below any match of that season that names its team, other than a group match. It's left out of the draw.
- A shoot-out after scores that aren't level, in a group too.
- With a back door, a team that has no bye, but whose first tie is placed after round 1. It's flagged once, at that tie's first match, and a late bye doesn't count.
- A match that repeats an earlier one of its season, in a group or not: the same two teams, each with the same goals, points and penalties, whichever is written first. The flag cites the earliest, and the match still counts.

## What's proved, and what's tested
The proofs cover every archive, in any run that finishes without a panic. They start from the results as they were read, since reading is only tested.

The archive never names the rounds, so a round here is the one that the program works out. That it's the round that was really played is only tested, and it can be wrong, as after a bye in round 2.

**Matches and places**
- A goal counts as three points, the higher total wins whatever the penalties, and equal totals with no shoot-out are a draw. A walkover is a win and a defeat.
- In the knockout, equal totals with a shoot-out are a win for the team with more penalties, and no replay follows. For the other team it's a defeat, in every rule below. How the shoot-out is printed is only tested.
- Each team ends up with one spelling, no name becomes another team's, and the only match that's set aside is a team's against itself. That team still counts as one of the season's. Which differences in typing count as the same name, and that the first spelling is the one kept, are only tested.
- A bye is left out exactly when it's below the first match, other than a group match, that names its team, in any spelling. Each such bye gets a flag that cites that match, and the byes, matches and spellings that go into the draw are the same as without it. That the rest of the printed report is the same too is only tested.
- Two knockout matches share a place in the draw exactly when the same teams meet again with nothing settled between them. A place holds just its own matches, in order. All but the last are drawn, and the last gives the tie's winner and loser.
- Each place is in just one of the rounds that are passed on to be printed.

**Groups**
- A match goes to a group exactly when it's the first meeting of two of that group's teams, in any spelling. Every match between two teams is in exactly one group or one tie.
- Each team's wins, draws, defeats, For, Against and position follow the rules above, which src/ranking.stet states exactly. A team with more points is always placed higher.
- Those figures don't depend on the order of the group's matches, or on which team is written first.
- Penalties never change those figures, or which teams qualify.
- A group puts out exactly the teams whose position is outside its `top`, and the rest qualify, once it's finished or the knockout has a tie. Until then it does neither. Printing the figures and the `Q` marks is only tested.
- A team that its group put out is never champions, and is flagged at each knockout match with another team. No other team is flagged for not qualifying.
- A group with a match missing is flagged at its line. The counts and the teams in that flag, and that a finished group gets none, are only tested.

**Rounds and second chances**
- Each tie is put in the main draw or among the second chances, in the earliest round that the byes and the knockout matches before it allow. The rules are in NOTES.md, and src/placing.stet states them exactly. A tie that gives no second chance may be printed in a later round, just before its winner's next, and that move is only tested.
- With a back door, a tie that's the first for both teams puts neither out, unless one had a bye. With `back door N`, a team that has already played N ties in the main draw is out if it loses. A listed bye counts as one of those, but a bye in a later round doesn't.
- Only a team that lost an earlier match in the back door's rounds is placed in a second-chance round, so a knockout has none.
- A season is flagged if one of the back door's rounds has no tie in the main draw, though a later round does.

**Playing on, and the champions**
- A team is out after its second defeat, or after one outside the back door's rounds. A defeat in a group match doesn't count. So nobody gets a third chance, or a second in a knockout.
- After that defeat, it's flagged for playing on at every match with another team, even in its group, and the flag cites the defeat. That flag is never given otherwise.
- A team is champion exactly when it's the only one left in and, if any tie was played, it won a match in the last round of the main draw. A season is flagged as having no champion exactly when there's none.
- A tie that's called the Final was won by the champions. Printing that name above the tie is only tested.

**Slips in copying**
- A match between two teams is flagged for its penalties exactly when it has a shoot-out and its scores aren't level, in a group too. No season that lists such a shoot-out passes.
- A team is flagged for starting after round 1 exactly when the season has a back door, the team has no bye, and its first tie is placed after round 1. The flag is at that tie's first match. That it's given just once is only tested.
- Once each team has its one spelling, a match is flagged as a repeat exactly when an earlier one has the same two teams, each with the same goals, points and penalties. The flag cites the earliest, and a walkover never gets it.

**The output**
- Below its draw, each season's report has a `Champions:` line if it has champions, then a line for each flag, and nothing else. No name can split one of those lines.
- Apart from `--help`, the command prints only the reports on the seasons that both readers found, and it always tries to print them all.
- Once they're printed, the exit code is 1 if any season has a flag, and otherwise 0. So apart from `--help`, 0 means that there's at least one season, that every season has champions and that nobody played on. It's 2 if the archive can't be read or has no season, or if the report or the help can't be written, and 3 if the old reader disagrees or fails.

Checked on every run: the old reader finds the same seasons, groups, byes, matches, shoot-outs and winners, or nothing is printed. It doesn't check which line a bye is on, blank names, or a team that's in the groups twice. Nor does it check the tables, since it takes every match for a knockout match.

Only tested:
- Both readers, including the refusal of a blank name, bad penalties, a bad `GROUP` line or a comment with a lone CR, and which of 2 and 3 is the exit code when a reader refuses a line or Python's process dies.
- That a season with nothing wrong gets no flag.
- The other flags, such as those for a missing replay or a wrong number of teams, the order of the flags at one line, and the wording of every flag but the one for playing on.
- The names of the rounds other than the Final.
- Drawing the brackets, the listing and the tables.

The tests hold generated championships of 2 to 33 teams, with open draws and any number of byes, and expect the same draw back, within the limits above, or a flag if the heading misstates who had a second chance. A plain model in src/model.tests gives the title and every flag for championships with a slip in copying, and the exit code too for jumbled archives. With src/group_model.tests, it also gives the tables, the title and the flags for generated championships with up to four groups. Other tests retype names, add a late bye, turn wins into wins on penalties or add shoot-outs to group matches to see that nothing else changes, leave out a tie of a back door's round 1 to see that it's flagged, mix line endings to see that no season is lost, cut a season short to see that no result changes what came before it, read the printed brackets and listings back, and run the built program on 1,500 seasons, on a league of 300 teams, and on seasons of 9,999 teams with groups, with shoot-outs and with neither.
