  0 RX  1510 Hz  CQ DL1AAA JO62
  2 TX  1450 Hz  CQ S59ABC JN76
  3 RX   900 Hz  S59ABC K1ABC FN42
  3 RX  2100 Hz  S59ABC JA1XYZ PM95
  4 TX  1450 Hz  K1ABC S59ABC -08
  5 RX  2100 Hz  S59ABC JA1XYZ PM95
  6 TX  1450 Hz  JA1XYZ S59ABC -17
  7 RX  2100 Hz  S59ABC JA1XYZ R-14
  8 TX  1450 Hz  JA1XYZ S59ABC RR73
  8 LOG JA1XYZ in PM95, sent -17, received -14
  9 RX  2100 Hz  S59ABC JA1XYZ R-14
 10 TX  1450 Hz  JA1XYZ S59ABC RR73
 11 RX  2100 Hz  S59ABC JA1XYZ 73
 12 TX  1450 Hz  K1ABC S59ABC -08
 13 RX   900 Hz  S59ABC K1ABC R-09
 14 TX  1450 Hz  K1ABC S59ABC RR73
 14 LOG K1ABC in FN42, sent -08, received -09
 15 RX  1200 Hz  CQ W1XYZ FN42
 15 RX   640 Hz  CQ ZS6QQ KG33
 16 TX  1450 Hz  ZS6QQ S59ABC JN76
 17 RX   640 Hz  S59ABC ZS6QQ -21
 18 TX  1450 Hz  ZS6QQ S59ABC R-18
 19 RX   640 Hz  S59ABC ZS6QQ RR73
 19 LOG ZS6QQ in KG33, sent -18, received -21
 20 TX  1450 Hz  ZS6QQ S59ABC 73
 22 TX  1450 Hz  CQ S59ABC JN76
 24 TX  1450 Hz  CQ S59ABC JN76
 25 RX  1800 Hz  S59ABC OH2BB KP20
 30 TX  1450 Hz  OH2BB S59ABC -02
 31 RX  1800 Hz  S59ABC OH2BB R+01
 32 TX  1450 Hz  OH2BB S59ABC RR73
 32 LOG OH2BB in KP20, sent -02, received +01
