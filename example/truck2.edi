UNA:+.? '
UNB+UNOC:3+7899000000018:14+7890000000017:14+270105:1000+802'
UNH+1+DESADV:D:96A:UN'
BGM+351+DN2+9'
DTM+137:202701051000:203'
RFF+ON:PO1001'
NAD+BY+7890000000017::9'
NAD+SU+7899000000018::9'
CPS+1'
LIN+1++7891000000038:EN'
QTY+12:50:CS'
UNT+10+1'
UNZ+1+802'
