UNA:+.? '
UNB+UNOC:3+7899000000018:14+7890000000017:14+270105:0700+801'
UNH+1+DESADV:D:96A:UN'
BGM+351+DN1+9'
DTM+137:202701050700:203'
RFF+ON:PO1001'
NAD+BY+7890000000017::9'
NAD+SU+7899000000018::9'
CPS+1'
CPS+2+1'
PAC+2++201'
CPS+3+2'
PAC+70++CT'
LIN+1++7891000000014:EN'
QTY+52:6:BO'
CPS+4+1'
PAC+1++201'
LIN+2++7891000000045:EN'
QTY+12:21:CS'
UNT+18+1'
UNZ+1+801'
