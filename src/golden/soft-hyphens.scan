# There's a soft hyphen after each of these: har, Fê, on, day, whist and soon.
page p1
line 1
path 90 0 The 4 har­ 8
line 2
path 80 0 vest 5 FAIR.—Fê­ 10
line 3
path 70 0 te 3 on­—Satur- 9
line 4
path 60 0 day­ 4 at 7 whist­- 13
line 5
path 50 0 drive 6 soon­. 12 sup¬ 16
line 6
path 40 0 per 4
