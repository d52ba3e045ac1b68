# Reviews
The owner has settled all eight questions below. Items 1, 5, 6 and 8 are fixed, and 2, 3, 4 and 7 are among README.md's limits.

## 2027-01-08, after penalty shoot-outs (0f4e9c5)
No bug was found.

### For the owner to decide
Each of these was seen in the built program. The worst is first.

**1. A shoot-out after scores that aren't level passes with no flag.** This is the open question in NOTES.md.

    SEASON | S | 2 teams | knockout
    Ballybeg | 1-12 (3) | Kilmore | 0-14 (4)

This prints `Champions: Ballybeg`, with exit code 0. README.md gives that as a limit, but the ticket says that the team with more penalties wins, which is Kilmore. The likeliest cause of such a line is `0-15` miscopied, so the wrong team would go into the roll of honour unnoticed. In an earlier round, Kilmore is flagged for playing on, and the line isn't flagged itself. With the penalties the other way round, `--list` says `Ballybeg 1-12 (4) beat Kilmore 0-14 (3) on penalties`, also with no flag. Should such a line be flagged, or refused?

**2. Two teams that both had a bye in round 2 are taken to meet in round 2.** Only a bye in round 1 can be listed, and README.md's limits don't say what follows from that. Take `8 teams | back door 2`, with these results in order:

    Round 1          A beats B, C beats D, E beats F, G beats H
    Round 2          E beats G, and A and C have byes
    Second chances   B beats D, F beats H, B beats F, G beats B
    Semi-finals      A beats C, E beats G
    Final            A beats E

C is out in round 3, and A are champions. The program puts A against C in round 2, flags `C has a second chance, but never plays again`, and names no champions. If a stray line then has A beat C again, C isn't flagged for playing on: that match is the `Final`, and the exit code is 0. The results alone can't tell these seasons apart. Should the archive be able to state a later bye, or is this a limit?

**3. A file that's cut short inside its last score can name the wrong champions.** If the final `Ballybeg | 0-12 | Kilmore | 0-15` loses its last digit and its line break, it's printed as `Ballybeg 0-12 beat Kilmore 0-01`, with `Champions: Ballybeg` and exit code 0. A cut inside a shoot-out is refused. Should a last line with one digit of points and no line break be flagged?

**4. A bye for a team that its group put out isn't flagged.** In a `top 2` group of A, B and C that C finishes last in, `BYE | C` and a final between A and B give exit code 0. The champions are right, but the bye suggests that the board's table differed from this one. The ticket asks for a flag only at a match.

### What was tried
- 9,000 sound seasons from a generator written for this review, as brackets and as lists: knockouts, back doors of 1 and 2 rounds, and groups, with byes, replays, walkovers and shoot-outs. None was flagged, and every table and every champion was right.
- 20,000 jumbled seasons. None panicked, and the bracket and the list each printed every score and every penalty count once.
- 5,448 damaged copies of one archive, with a character added, changed or dropped at each place, or cut short there. The two readers never disagreed.
- The limits on a name with a slash, on two survivors who meet, on a missing or repeated group match, on play-offs and on a very long back door. Each behaves as README.md or NOTES.md says, and each wrong or missing title came with a flag.
- Names with invisible characters, tabs and brackets, a second byte order mark, and a team that begins with `#`.
- Reading through a link or a pipe, running through a link or with an empty environment, and a closed or full output.
- The old module's `store`, with good and bad shoot-outs, through a link, after a last line with no line break, and from four processes at once. No season was lost.
- 100,000 seasons, 50,000 replays of one tie, ladders of 9,999 teams, 4,999 groups, a league of 600 teams and a name of a million letters. Each took under 3 seconds.

## 2027-01-08, a second look at the same code (a83bd4b)
No bug was found. The last review mostly asked whether sound seasons pass, so this one asked which unsound ones do.

### For the owner to decide
These follow the four above, and each was seen in the built program. The worst is first.

**5. A league's group match that's listed twice becomes its final.**

    SEASON | S | 3 teams | knockout
    GROUP | A | top 2 | A | B | C
    A | 1-10 | C | 0-07
    B | 1-10 | C | 0-07
    A | 1-10 | B | 0-07
    A | 1-10 | B | 0-07

No final was played, and without the last line the season is flagged for having no champion. With it, there's a `Final`, `Champions: A` and exit code 0. README.md gives it as a limit that a second meeting is a knockout tie, but this shows that the wrong title needn't come with a flag, as the last review found that it did. A drawn knockout match that's listed twice passes too, as an extra replay. Should a line that repeats the same teams and scores be flagged?

**6. A back-door season can lose a match of round 1 and still pass.** Take `4 teams | back door 1`, with no `BYE` line:

    Round 1          A beats B, C beats D
    Second chances   B beats D
    Semi-final       A beats C
    Final            A beats B

Leave out `C beats D`. The second-chance tie is then printed as a semi-final, C and D are taken to have had byes, and the exit code is 0. The champions are right, but the draw isn't. README.md asks for a back-door season's byes to be listed, so the archive does show the slip. Should a team with no `BYE` line be flagged there if its first tie is after round 1?

**7. The old module's `store` can leave an archive that the command refuses, or reads differently.** No earlier season is lost in any of these.
- It stores a team named `-`, or a group of `A`, `B` and `A`, with no error. The command then refuses the whole archive, until that line is mended by hand.
- If a write fails part way, here at a limit on the file's size, `store` raises an error but leaves the half line `A | 0-12 | B`. Storing the season again succeeds, and the archive is still refused.
- A season that's passed from `read` to `store` has its late byes moved to the top. In the whole season of item 6, `BYE | A` below `C beats D` gets just its own flag. The stored copy loses that flag, and gets four others, two of which accuse B of playing on.

Should `store` refuse such seasons, and undo a failed write?

**8. An `í` that's typed as a dotless `ı` and an accent makes another team.** Text that's copied from a PDF can have this form, U+0131 U+0301, which looks the same. In `4 teams | knockout`, A beats `Naomh Bríd`, which then beats C and A under the other form. It's named champions with exit code 0. That needs the number of teams to fit, and otherwise only the heading and any extra round are flagged. By NOTES.md, `ı` is a letter of its own. Should it count as `i`?

### What was tried
- 56,946 copies of sound seasons with one slip: a line dropped, repeated or swapped with the next, a result reversed, a wrong team, or the season cut short. The champions changed with no flag only in seasons of one group, by a reversed result with `top 1`, or by the final swapped with its teams' group match. No program could tell those from sound seasons.
- 30,000 sound seasons of 2 to 20 teams, with back doors of up to 4 rounds and varying numbers of second-chance rounds. Only those with a bye in a later round of the back door were ever flagged. That's item 2, and it happens with `back door 3` too.
- 20,000 jumbled seasons with wide, combining and invisible characters in their names. Each tie's lines joined up, under the round that `--list` gives it.
- 17,427 characters inside a name, and 4,517 pairs of letters that differ in case or accent. Only `ı` and the Greek iota subscript parted a pair.
- Python's environment variables, files named like its modules in the working folder, closed input and error streams, odd paths and arguments, the program's output as its input, and 40 runs at once.
- The 31 given cases, which all pass.
- A million matches under one heading, which took 18 seconds and printed 255 MB. `back door 9999` with 200,000 matches, a group of 9,999 teams, 100,000 unreplayed draws, a bracket of 12 rounds and 100 MB of comments each took under 4 seconds.
