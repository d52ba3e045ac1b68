1987 Senior Championship
7 teams, knockout

Quarter-finals           Semi-finals        Final
Ballybeg  1-12, 2-08 ─┐
                  [1] ├─ Ballybeg  1-07 ─┐
Kilmore   0-15, 0-10 ─┘                  │
                                     [4] ├─ Ballybeg  0-13, 0-11 ─┐
Glenroe   scr ────────┐                  │                        │
                  [2] ├─ Ardmore   0-09 ─┘                        │
Ardmore   w/o ────────┘                                           │
                                                              [6] ├─ St Mary's
                         St Mary's 1-11 ─┐                        │
                                     [5] ├─ St Mary's 2-07, 1-09 ─┘
Cnoc Mhór 3-04 ───────┐                  │
                  [3] ├─ Cnoc Mhór 2-06 ─┘
Rathduff  0-12 ───────┘

Champions: St Mary's

2003 Senior Championship
8 teams, with a second chance for those beaten in round 1

Round 1            Quarter-finals            Semi-finals        Final
Ballybeg  0-14 ─┐
            [1] ├─────────────────────────── Ballybeg  1-11 ─┐
Kilmore   1-08 ─┘                                            │
                                                         [9] ├─ Ballybeg 0-13 ─┐
Rathduff  1-09 ─┐                                            │                 │
            [3] ├─ Cnoc Mhór        1-14 ─┐                  │                 │
Cnoc Mhór 1-13 ─┘                         │                  │                 │
                                      [8] ├─ Cnoc Mhór 0-12 ─┘                 │
                   Rathduff (won 6) 0-09 ─┘                                    │
                                                                          [11] ├─ Kilmore
St Mary's 0-16 ─┐                                                              │
            [4] ├─────────────────────────── St Mary's 0-10 ─┐                 │
Lisnagh   2-05 ─┘                                            │                 │
                                                        [10] ├─ Kilmore  2-08 ─┘
Ardmore   2-10 ─┐                                            │
            [2] ├─ Ardmore          0-12 ─┐                  │
Glenroe   0-07 ─┘                         │                  │
                                      [7] ├─ Kilmore   1-08 ─┘
                   Kilmore (won 5)  3-04 ─┘

Second-chance round 1
Kilmore (lost 1)  1-10, 2-11 ─┐
                          [5] ├─ Kilmore
Glenroe (lost 2)  0-13, 0-08 ─┘

Rathduff (lost 3) w/o ────────┐
                          [6] ├─ Rathduff
Lisnagh (lost 4)  scr ────────┘

Champions: Kilmore

2004 Junior Championship
4 teams, knockout

Round 1           Round 2
Lisnagh  0-11 ─┐
           [1] ├─ Rathduff
Rathduff 3-03 ─┘

Glenroe  1-07 ─┐
           [2] ├─ (not settled)
Ardmore  0-10 ─┘

                  Lisnagh (lost 1) 0-09 ─┐
                                     [3] ├─ Glenroe
                  Glenroe (drew 2) 1-12 ─┘

FLAG line 28: there's no champion, since these are still in: Rathduff, Glenroe, Ardmore
FLAG line 30: the draw between Glenroe and Ardmore is never replayed
FLAG line 31: Lisnagh plays on after its last permitted defeat, at line 29
FLAG line 31: Glenroe plays another team before replaying its draw at line 30
