UNA:+.? '
UNB+UNOC:3+7899000000018:14+7890000000017:14+270105:1130+803'
UNH+1+DESADV:D:96A:UN'
BGM+351+DN2+5'
DTM+137:202701051130:203'
RFF+ON:PO1001'
NAD+BY+7890000000017::9'
NAD+SU+7899000000018::9'
CPS+1'
LIN+1++7891000000038:EN'
QTY+12:1:PF'
LIN+2++7891000000090:EN'
QTY+12:42'
LIN+3++7891000000021:EN'
QTY+12:15:CS'
RFF+ON:PO1001:1'
UNT+15+1'
UNZ+1+803'
