  1 frequency 67036 refused: too high
  1 frequency -5 refused: too low
  2 TX  1500 Hz  CQ S59ABC JN76
  4 TX  2200 Hz  CQ S59ABC JN76
  6 TX  2200 Hz  CQ S59ABC JN76
  8 TX  2200 Hz  CQ S59ABC JN76
 10 RX   910 Hz  W9XX DL1AA 73
 16 TX   900 Hz  CQ S59ABC JN76
 18 TX   900 Hz  CQ S59ABC JN76
 20 TX   900 Hz  CQ S59ABC JN76
 22 TX   900 Hz  CQ S59ABC JN76
 26 TX   900 Hz  CQ S59ABC JN76
 28 TX   900 Hz  CQ S59ABC JN76
 30 TX   900 Hz  CQ S59ABC JN76
 32 TX   900 Hz  CQ S59ABC JN76
 40 TX  1000 Hz  CQ S59ABC JN76
 42 TX  1000 Hz  CQ S59ABC JN76
 44 TX  1000 Hz  CQ S59ABC JN76
 46 TX  1000 Hz  CQ S59ABC JN76
 50 TX  1000 Hz  CQ S59ABC JN76
 52 TX  1000 Hz  CQ S59ABC JN76
 54 TX  1000 Hz  CQ S59ABC JN76
 56 TX  1000 Hz  CQ S59ABC JN76
 60 TX  1000 Hz  CQ S59ABC JN76
 62 TX  1000 Hz  CQ S59ABC JN76
 68 TX  1000 Hz  CQ S59ABC JN76
