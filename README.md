# County Championship Draw Rebuilder

The county board's archive lists Gaelic football results in order, but never names the rounds. This program rebuilds each championship's draw from that list, names the champions, and flags the results that don't fit. It replaces the old Python reader in legacy/results_archive.py, and checks itself against that reader on every run.

## Running it
You need Stet, Python 3.11 or later and a C compiler. The file samples/knockout.txt holds one season:

    SEASON | 1998 Senior | 4 teams | knockout
    Ballybeg | 1-12 | Kilmore  | 0-15
    Glenroe  | scr  | Ardmore  | w/o
    Kilmore  | 0-10 | Ballybeg | 2-08
    Ardmore  | 3-01 | Ballybeg | 0-09

Build the program, and run it on that file:

    stet build
    tmp/main samples/knockout.txt

It prints:

    1998 Senior
    4 teams, knockout

    Semi-finals             Final
    Ballybeg 1-12, 2-08 ─┐
                     [1] ├─ Ballybeg 0-09 ─┐
    Kilmore  0-15, 0-10 ─┘                 │
                                       [3] ├─ Ardmore
    Glenroe  scr ────────┐                 │
                     [2] ├─ Ardmore  3-01 ─┘
    Ardmore  w/o ────────┘

    Champions: Ardmore

Add `--list` to print one round below another, for a narrow screen. Try samples/county.txt to see some flags, and a bracket of second chances, where a note such as `(lost 1)` gives the tie that a team came from. If you move the program, keep the folder main.foreign beside it.

| Exit code | Meaning |
|-|-|
| 0 | At least one season was checked, and nothing was flagged. |
| 1 | Something was flagged. |
| 2 | The archive can't be read or has no season, the output can't be written, the command line is wrong, or main.foreign is missing. |
| 3 | The old reader disagrees or fails, so nothing is printed. |

## The archive
An archive is UTF-8 text, with each season's matches in order below its heading.

    SEASON | title | 8 teams | knockout       One defeat puts a team out.
    SEASON | title | 8 teams | back door 2    A team first beaten in rounds 1 to 2 has a second chance.
    GROUP | name | top 2 | team | team ...    The top 2 of this round-robin group go on to the knockout.
    BYE | team                                The team starts in round 2.
    team | 1-12 | team | 0-15                 Each score is goals and points, and a goal counts as three.
    team | 1-12 (3) | team | 0-15 (4)         Each team's penalties in a shoot-out follow its score.
    team | w/o | team | scr                   The team marked w/o had a walkover.

A number has at most four digits. Blank lines are skipped, and so are comments, which begin with `#`. Only LF ends a line, with or without a CR before it, so a comment is refused if a CR in it is followed by anything but spaces, tabs and CRs. If any line is refused, the program names it and prints no season.

### Names
Within a season, names are one team if they differ only in case, accents, spaces, full stops, dashes, minus signs, apostrophes or invisible characters, as `St. Mary's` and `St Marys` do. A name with nothing else in it is refused. A dotless `ı` counts as `i`. A team is printed as it's first spelled.

### Byes
List a back-door season's byes. Otherwise a team that had one is flagged, and two that both had one seem to meet in round 1. A knockout doesn't need them. A bye goes anywhere above its team's first match, not counting group matches.

### Shoot-outs
Each team's penalties follow its score after one space. The line is refused if just one score has them, if they're equal, or if they follow `w/o` or `scr`.

After level scores in a knockout match or a replay, the team with more penalties wins, and the other is beaten as by any defeat. `--list` then says that it won `on penalties`. In a group, or after scores that aren't level, penalties are printed but count for nothing.

### Groups
`GROUP` lines go straight below a `knockout` heading, before any bye or match. One is refused if it's anywhere else, has fewer than two teams, has a `top` outside 1 to its number of teams, or names a team that's already in that season's groups.

The first meeting of two teams of one group is their group match, wherever it's listed, and it isn't replayed. All other matches and byes belong to the knockout, where a team in no group starts. Each group's results and table are printed above the knockout.

A win gives 2 points, and a draw 1. For and Against count a goal as three, and a walkover is a win and a defeat with no score. Teams that are level on points are separated by who won their group match, if exactly two are level, then by For minus Against, and then by For. If any of them gave or had a walkover in the group, those last two steps count only the matches among them, though full totals are printed. Teams that are still level share a position, and are printed in their `GROUP` line's order.

Every team whose position is within `top N` qualifies and is marked `Q`, and the rest are out. So teams that share the last such position all go on, and their play-off is a knockout tie. Until the knockout has a tie, a group with a match missing marks nobody and puts nobody out.

## The champions
A team is out after its second defeat, or after one outside the back door's rounds. A defeat in a group match doesn't count.

The champions are the only team left in, provided that it won a tie in the main draw's last round. If no tie was played, being the only team left in is enough, so a finished league with `top 1` needs no final. A season without champions is flagged, and its rounds are numbered instead of named.

## The flags
Each flag gives a line of the archive. Flagged results still count, unless this list says otherwise.

**A season is flagged if:**
- it names a different number of teams than it states;
- it has no champions;
- a round that gives a second chance has no tie, though a later round does;
- it has more rounds than its structure allows;
- one of its groups has a match missing.

**A team is flagged if:**
- it plays on after its last permitted defeat, at each such match, even in its group;
- its group put it out, at each knockout match with another team;
- it plays someone else before its replay;
- it never uses its second chance;
- it has no bye in a back-door season, but its first tie is after round 1. This is flagged once, at that tie's first match.

**A line is flagged if:**
- it's a drawn knockout match that's never replayed;
- it has a shoot-out after scores that aren't level, in a group too;
- it repeats an earlier match of its season, with the same goals, points and penalties for the same two teams, whichever is written first. The flag cites the earliest;
- it lists a team against itself. The match is left out;
- it's a bye below a match of its team, other than a group match. The bye is left out.

## Limits
### Names and files
- Names that differ in a letter, a digit or other punctuation, such as a slash, are different teams. So a beaten `St Marys` that returns as `Saint Marys` isn't flagged for playing on.
- U+0085, U+2028 and a form feed don't end a line, so whatever follows one in a comment is skipped with it, even a season.
- A `GROUP` or `BYE` line can take what follows a lone CR for teams' names.
- A file that's cut short inside its last score can read as a lower score.
- The old module's `store` doesn't check for blank names or a team twice in the groups, moves late byes to the top, and can leave half a line if the write fails.

### Stray and repeated results
- A stray match that makes a round after the real final withholds the title.
- A result that really happened twice is flagged, and a walkover that's typed twice isn't.

### Back doors and byes
- The heading doesn't say how many second-chance rounds there are, so any number fits.
- Two back-door survivors who meet are shown in a second-chance round, even if they met on rejoining the main draw. A tie that follows theirs may then be shown in too early a round.
- With `back door N`, a tie between a beaten team and an unbeaten one is placed after round N, even if it was played earlier. If a knockout of the stated teams would take fewer than N rounds, it only waits for that many.
- A bye after round 1 can't be listed. Two teams that both had one seem to meet a round early, so the loser may be given a second chance that it didn't have.
- A tie that's missing from round 1 of a back-door season is filled by its teams' next meeting, if neither plays anyone else first.

### Groups
- A season can't state another order of tie-breaks.
- The teams of a group meet once, so a second meeting is taken for a knockout tie.
- A missing group match is filled by a later meeting of its teams, even if that was really in the knockout.
- Relegation play-offs need their own `SEASON` heading, or their teams are flagged for not qualifying.
- A season with groups may have only as many rounds as a knockout of all its stated teams, so play-offs for a shared position can be flagged as a round too many.
- A bye for a team that its group put out isn't flagged.

## What is proved, and what is only tested
The proofs cover every archive, in any run that doesn't crash. They start from the results as they were read, and a round in them is the one that the program works out.

**These rules are proved:**
- Each match has the right winner, whether by its scores, a shoot-out or a walkover.
- Each team ends up with one spelling. Every match between two teams is in exactly one group or tie, and only a drawn match and its replays share a tie.
- Each tie is placed in the earliest round that the byes and the results before it allow, and only a team that lost in the back door's rounds plays in a second-chance round.
- Each table's wins, draws, defeats, scores and positions, and who qualifies, follow the rules above. Neither penalties nor the order of the matches changes them.
- The champions are named exactly when the rule above says, and otherwise the season is flagged. A tie that's called the Final was won by them.
- The flags for playing on, a needless shoot-out, starting after round 1 and a repeated result are given at exactly the matches between two teams where they're due.
- A late bye, a match against itself, a skipped round, an unfinished group, and a knockout match of a team that didn't qualify are always flagged. No other team is flagged for not qualifying.
- Every flag that's found is printed on a line of its own, which no name can split. Once the reports are printed, the exit code is 1 if any season has a flag, and otherwise 0.

**These are checked on every run.** The old reader must find the same seasons, groups, byes, matches, shoot-outs and winners. It doesn't check the tables, a bye's line, blank names or a team twice in the groups. The knockout's matches must be in the order of their lines, which the proofs about playing on rely on.

**The rest is only tested.** That includes:
- reading the archive, and which differences in typing count as one name;
- that a tie is shown in the round in which it was really played, within the limits above;
- the other flags, the flags' order and most of their wording, and that a sound season gets none;
- that a late bye changes nothing else in the printed report;
- the names of the rounds before the Final, and the layout of the brackets, lists and tables.

The tests rebuild generated championships, compare miscopied and jumbled ones with a slow, plain model, and run the built program on seasons of up to 9,999 teams.

## For programmers
Check a change with `stet prove --thorough` and `stet test --thorough --scripts`. NOTES.md has the rules that must always hold, and the finer ones that this page leaves out.

Start at `season_report` in src/report.stet, which takes a season from the reader to the page. A module's own tests are beside it, tests that span modules are in src/tests by subject, and the scripts in test/ run the built program and the old module.
