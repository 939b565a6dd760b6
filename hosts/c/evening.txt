# A few minutes at S59ABC, which sends in even slots. Each decode is SLOT SNR HZ TEXT.
0 operator
0 -4 1510 CQ DL1AAA JO62

# Two stations call. The stronger one is answered, and then fades.
3 -8 900 S59ABC K1ABC FN42
3 -17 2100 S59ABC JA1XYZ PM95
5 -16 2100 S59ABC JA1XYZ PM95
7 -18 2100 S59ABC JA1XYZ R-14

# JA1XYZ misses our RR73, and repeats itself.
9 -18 2100 S59ABC JA1XYZ R-14
11 -17 2100 S59ABC JA1XYZ 73

# K1ABC is back.
13 -12 900 S59ABC K1ABC R-09

# Of two CQs, the weaker one is from a new region.
15 3 1200 CQ W1XYZ FN42
15 -19 640 CQ ZS6QQ KG33
17 -18 640 S59ABC ZS6QQ -21
19 -18 640 S59ABC ZS6QQ RR73

# The operator has been away for too long, so this caller has to wait.
25 -2 1800 S59ABC OH2BB KP20
29 operator
31 -2 1800 S59ABC OH2BB R+01
33
