page p1
line 1
path 90 0 Church 7 FÊTE 12 at 15 the 19 Café—Señor 30 Brö- 35
path 60 7 fete 12
line 2
path 70 0 ntë 4 opens 10 Zoë’s 16
