page p1
line 1
path 90 0 The 4 harvest 12
line 2
path 80 2 fair 7 on 10 Satur- 16
line 3
path 70 0 day 4 next 9 smudge 15
line 4
path 60 0 week 5 &- 8
line 5
path 50 0 tea 4
