# The operator of S59ABC picks a station that sends in our own, even, slots.
1 -10 1510 W9XX DL1AA 73
2 -10 700 CQ JA VK9XX QH29
2 pick VK9XX
4 -10 700 S59ABC VK9XX -15
6 -10 700 S59ABC VK9XX RR73

# These are refused.
11 pick HELLO
11 pick VK9XX
11 pick W9XX

# A pick and a cancel each count as activity, without which we'd have stopped.
39 -10 900 W9XX ZS6QQ 73
39 pick ZS6QQ
43 pick
66
