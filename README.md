# County Championship Draw Rebuilder

Rebuilds the brackets of Gaelic football championships from the county board's flat list of results, with its replays, walkovers and second chances, and flags the results that don't fit each season's stated structure. It replaces the reader in the old Python module, legacy/results_archive.py, and checks every match and winner against that reader on each run.

## Running it
Building needs Python 3.11 or later and a C compiler. The program needs the folder main.foreign that's built beside it.

    stet build
    tmp/main samples/county.txt
    tmp/main --list samples/county.txt    # one round below another, for a narrow screen

An archive such as this:

    SEASON | 1998 Senior | 4 teams | knockout
    Ballybeg | 1-12 | Kilmore  | 0-15
    Glenroe  | scr  | Ardmore  | w/o
    Kilmore  | 0-10 | Ballybeg | 2-08
    Ardmore  | 3-01 | Ballybeg | 0-09

prints:

    1998 Senior
    4 teams, knockout

    Semi-finals             Final
    Ballybeg 1-12, 2-08 ─┐
                     [1] ├─ Ballybeg 0-09 ─┐
    Kilmore  0-15, 0-10 ─┘                 │
                                       [3] ├─ Ardmore
    Glenroe  scr ────────┐                 │
                     [2] ├─ Ardmore  3-01 ─┘
    Ardmore  w/o ────────┘

    Champions: Ardmore

Second-chance rounds get a bracket of their own. A note such as `(lost 1)` or `(won 5)` gives the tie that a team came from.

The exit code is 0 if everything fits, 1 if anything is flagged, 2 if the archive can't be read or the output can't be written, and 3 if the old reader disagrees or fails.

## The archive
It's UTF-8 text, with each season's matches in order below its heading. Blank lines and lines that begin with `#` are skipped, and a number has at most four digits.

    SEASON | title | 8 teams | knockout       One defeat puts a team out.
    SEASON | title | 8 teams | back door 2    A team first beaten in rounds 1 to 2 has a second chance.
    BYE | team                                The team starts in round 2.
    team | 1-12 | team | 0-15                 Goals and points.
    team | w/o | team | scr                   A walkover to the team marked w/o.

A season is a knockout or has a back door. List the byes of a back-door season, or else two teams that both had one will seem to meet in round 1. A knockout doesn't need them.

## The champions
The champions are the only team left in, provided that it won a tie in the last round of the main draw. A replay or a walkover will do, and in a season with no ties, being the only team is enough.

Otherwise the archive can't settle who won. There's no `Champions:` line, the rounds are numbered, and the season's heading is flagged.

## Limits
- A stray match that makes a round after the real final withholds the title too.
- Two back-door survivors who meet are shown in a second-chance round, even if they met on rejoining the main draw, since the results look the same.

## What's flagged
- A team that plays on after its last permitted defeat, at each match that it plays. Its results still count, so a team that it beats is beaten.
- A draw that's never replayed, and a team that plays someone else before its replay.
- A second chance that's never used.
- More rounds than the structure allows, or a different number of teams than it states.
- A season that doesn't end with just one team left in, or whose only team left in didn't win in the last round.
- A team that's listed against itself.

## What's proved, and what's tested
Proved, for every season:
- A goal counts as three points, the higher total wins, and equal totals are a draw. A walkover is a win and a defeat.
- Two matches share a place in the draw exactly when the same teams meet again with nothing settled between them. Each match is at its place, and the places hold no more matches than were played.
- A team is flagged for playing on at every match after its second defeat, or after a defeat outside the back door's rounds, and at no other. So nobody gets a third chance, or a second in a knockout, and an unbeaten team is never flagged for it. Working out which round a defeat was in is only tested.
- A team is champion exactly when it's the only one left in and, if any tie was played, it won in the last round of the main draw. A tie that's called the Final was won by the champions. Working out which round a tie was in, taking its winner from its last match, and printing the title or its flag are only tested.

Checked on every run: the old reader finds the same seasons, matches and winners, or no bracket is printed.

Only tested: both readers, matching the spellings of a name, setting aside a team's match against itself, finding the rounds and the rest of their naming, the other flags, and all printing. The tests hold generated championships of 2 to 33 teams and expect the same draw back. They check the printed champions against the printed rounds when a result is reversed or all are jumbled, and run the built program on 1,500 seasons and on one season of 9,999 teams.
