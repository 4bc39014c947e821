
3649749701 10146 33 2 5388
