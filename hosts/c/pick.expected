  1 RX  1510 Hz  W9XX DL1AA 73
  2 RX   700 Hz  CQ JA VK9XX QH29
  3 TX  1450 Hz  VK9XX S59ABC JN76
  4 RX   700 Hz  S59ABC VK9XX -15
  5 TX  1450 Hz  VK9XX S59ABC R-10
  6 RX   700 Hz  S59ABC VK9XX RR73
  6 LOG VK9XX in QH29, sent -10, received -15
  7 TX  1450 Hz  VK9XX S59ABC 73
 10 TX  1450 Hz  CQ S59ABC JN76
 11 pick HELLO refused: not a call sign
 11 pick VK9XX refused: logged
 11 pick W9XX refused: not heard
 12 TX  1450 Hz  CQ S59ABC JN76
 14 TX  1450 Hz  CQ S59ABC JN76
 16 TX  1450 Hz  CQ S59ABC JN76
 20 TX  1450 Hz  CQ S59ABC JN76
 22 TX  1450 Hz  CQ S59ABC JN76
 24 TX  1450 Hz  CQ S59ABC JN76
 26 TX  1450 Hz  CQ S59ABC JN76
 30 TX  1450 Hz  CQ S59ABC JN76
 32 TX  1450 Hz  CQ S59ABC JN76
 34 TX  1450 Hz  CQ S59ABC JN76
 39 RX   900 Hz  W9XX ZS6QQ 73
 40 TX  1450 Hz  ZS6QQ S59ABC JN76
 42 TX  1450 Hz  ZS6QQ S59ABC JN76
 44 TX  1450 Hz  CQ S59ABC JN76
 46 TX  1450 Hz  CQ S59ABC JN76
 48 TX  1450 Hz  CQ S59ABC JN76
 50 TX  1450 Hz  CQ S59ABC JN76
 54 TX  1450 Hz  CQ S59ABC JN76
 56 TX  1450 Hz  CQ S59ABC JN76
 58 TX  1450 Hz  CQ S59ABC JN76
 60 TX  1450 Hz  CQ S59ABC JN76
 64 TX  1450 Hz  CQ S59ABC JN76
 66 TX  1450 Hz  CQ S59ABC JN76
