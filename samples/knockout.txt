SEASON | 1998 Senior | 4 teams | knockout
Ballybeg | 1-12 | Kilmore  | 0-15
Glenroe  | scr  | Ardmore  | w/o
Kilmore  | 0-10 | Ballybeg | 2-08
Ardmore  | 3-01 | Ballybeg | 0-09
