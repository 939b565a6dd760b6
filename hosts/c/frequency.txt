# The operator of S59ABC sets our frequency, and releases it. The first two are refused.
1 frequency 67036
1 frequency -5
3 frequency 2200
5 frequency
6

# A signal in our own slots holds us while we're set to its frequency, until it has gone.
10 -10 910 W9XX DL1AA 73
11 frequency 900

# Setting and releasing each count as activity, without which we'd have stopped.
39 frequency +1000
67 frequency
68
