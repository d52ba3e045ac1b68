# Reviews

## 2027-01-08, after penalty shoot-outs (0f4e9c5)
No bug was found.

### For the owner to decide
Each of these was seen in the built program. The worst is first.

**1. A shoot-out after scores that aren't level passes with no flag.** This is the open question in NOTES.md.

    SEASON | S | 2 teams | knockout
    Ballybeg | 1-12 (3) | Kilmore | 0-14 (4)

This prints `Champions: Ballybeg`, with exit code 0. README.md gives that as a limit, but the ticket says that the team with more penalties wins, which is Kilmore. The likeliest cause of such a line is `0-15` miscopied, so the wrong team would go into the roll of honour unnoticed. In an earlier round, Kilmore is flagged for playing on, and the line isn't flagged itself. With the penalties the other way round, `--list` says `Ballybeg 1-12 (4) beat Kilmore 0-14 (3) on penalties`, also with no flag. Should such a line be flagged, or refused?

**2. Two teams that both had a bye in round 2 are taken to meet in round 2.** Only a bye in round 1 can be listed, and README.md's limits don't say what follows from that. Take `8 teams | back door 2`, with these results in order:

    Round 1          A beats B, C beats D, E beats F, G beats H
    Round 2          E beats G, and A and C have byes
    Second chances   B beats D, F beats H, B beats F, G beats B
    Semi-finals      A beats C, E beats G
    Final            A beats E

C is out in round 3, and A are champions. The program puts A against C in round 2, flags `C has a second chance, but never plays again`, and names no champions. If a stray line then has A beat C again, C isn't flagged for playing on: that match is the `Final`, and the exit code is 0. The results alone can't tell these seasons apart. Should the archive be able to state a later bye, or is this a limit?

**3. A file that's cut short inside its last score can name the wrong champions.** If the final `Ballybeg | 0-12 | Kilmore | 0-15` loses its last digit and its line break, it's printed as `Ballybeg 0-12 beat Kilmore 0-01`, with `Champions: Ballybeg` and exit code 0. A cut inside a shoot-out is refused. Should a last line with one digit of points and no line break be flagged?

**4. A bye for a team that its group put out isn't flagged.** In a `top 2` group of A, B and C that C finishes last in, `BYE | C` and a final between A and B give exit code 0. The champions are right, but the bye suggests that the board's table differed from this one. The ticket asks for a flag only at a match.

### What was tried
- 9,000 sound seasons from a generator written for this review, as brackets and as lists: knockouts, back doors of 1 and 2 rounds, and groups, with byes, replays, walkovers and shoot-outs. None was flagged, and every table and every champion was right.
- 20,000 jumbled seasons. None panicked, and the bracket and the list each printed every score and every penalty count once.
- 5,448 damaged copies of one archive, with a character added, changed or dropped at each place, or cut short there. The two readers never disagreed.
- The limits on a name with a slash, on two survivors who meet, on a missing or repeated group match, on play-offs and on a very long back door. Each behaves as README.md or NOTES.md says, and each wrong or missing title came with a flag.
- Names with invisible characters, tabs and brackets, a second byte order mark, and a team that begins with `#`.
- Reading through a link or a pipe, running through a link or with an empty environment, and a closed or full output.
- The old module's `store`, with good and bad shoot-outs, through a link, after a last line with no line break, and from four processes at once. No season was lost.
- 100,000 seasons, 50,000 replays of one tie, ladders of 9,999 teams, 4,999 groups, a league of 600 teams and a name of a million letters. Each took under 3 seconds.
