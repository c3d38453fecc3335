UNA:+.? '
UNB+UNOC:3+7899000000018:14+7890000000017:14+270105:1130+FDA16488229A55'
UNH+1+ORDRSP:D:96A:UN'
BGM+231+FDA16488229A55+4'
DTM+137:202701051130:203'
RFF+ON:PO1001'
NAD+BY+7890000000017::9'
NAD+SU+7899000000018::9'
LIN+1+3+7891000000014:EN'
PIA+3+7891000000021'
QTY+21:960:BO'
QTY+12:930:BO'
QTY+83:30:BO'
RFF+AAK:DN2'
RFF+AAK:DN1'
LIN+2+3+7891000000038:EN'
QTY+21:1200:BO'
QTY+12:1008:BO'
QTY+83:192:BO'
RFF+AAK:DN2'
LIN+3+5+7891000000045:EN'
QTY+21:240:BO'
QTY+12:240:BO'
QTY+83:0:BO'
RFF+AAK:DN1'
UNS+S'
CNT+2:3'
UNT+26+1'
UNZ+1+FDA16488229A55'
