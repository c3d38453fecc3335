UNA:+.? '
UNB+UNOC:3+7890000000017:14+7899000000018:14+270104:0900+501'
UNH+1+ORDERS:D:96A:UN'
BGM+220+PO1001+9'
DTM+137:20270104:102'
NAD+BY+7890000000017::9'
NAD+SU+7899000000018::9'
LIN+1++7891000000014:EN'
QTY+21:2:PF'
LIN+2++7891000000038:EN'
QTY+21:50:CS'
LIN+3++7891000000045:EN'
QTY+21:240:BO'
UNS+S'
UNT+13+1'
UNZ+1+501'
