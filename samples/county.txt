# Made-up results. The last season has mistakes in it, to show the flags.

SEASON | 1987 Senior Championship | 7 teams | knockout
BYE | St Mary's
Ballybeg  | 1-12 | Kilmore   | 0-15
Glenroe   | scr  | Ardmore   | w/o
Cnoc Mhór | 3-04 | Rathduff  | 0-12
Kilmore   | 0-10 | Ballybeg  | 2-08
Ardmore   | 0-09 | Ballybeg  | 1-07
St Mary's | 1-11 | Cnoc Mhór | 2-06
Ballybeg  | 0-13 | St Mary's | 2-07
St Mary's | 1-09 | Ballybeg  | 0-11

SEASON | 2003 Senior Championship | 8 teams | back door 1
Ballybeg  | 0-14 | Kilmore   | 1-08
Ardmore   | 2-10 | Glenroe   | 0-07
Rathduff  | 1-09 | Cnoc Mhór | 1-13
St Mary's | 0-16 | Lisnagh   | 2-05
Kilmore   | 1-10 | Glenroe   | 0-13
Rathduff  | w/o  | Lisnagh   | scr
Glenroe   | 0-08 | Kilmore   | 2-11
Ardmore   | 0-12 | Kilmore   | 3-04
Cnoc Mhór | 1-14 | Rathduff  | 0-09
Ballybeg  | 1-11 | Cnoc Mhór | 0-12
St Mary's | 0-10 | Kilmore   | 1-08
Ballybeg  | 0-13 | Kilmore   | 2-08

SEASON | 2004 Junior Championship | 4 teams | knockout
Lisnagh   | 0-11 | Rathduff  | 3-03
Glenroe   | 1-07 | Ardmore   | 0-10
Lisnagh   | 0-09 | Glenroe   | 1-12
