Order PO1001 of 2027-01-04 from 7890000000017: 222 bottles owed
Line  Code           Product        Ordered  Shipped  Substituted  Owed  Notices
   1  7891000000014  Cola 2 L           960      840           90    30  DN2 DN1
   2  7891000000038  Pilsen 600 ml     1200     1008            0   192  DN2
   3  7891000000045  Água 500 ml        240      240            0     0  DN1
Line 1: DN2 substituted 90 bottles of Guaraná 2 L (7891000000021)

Shipped but not credited
Buyer          Notice  Line  Code           Product      Count  Reason
7890000000017  DN1        2  7891000000045  Água 500 ml     12  more than was ordered
7890000000017  DN2        2  7891000000090  Engradado       42  returnable crates

Notices that don't count
DN2 of 2027-01-05 10:00:00 was replaced by DN2 of 2027-01-05 11:30:00

1 order, 1 short, 222 bottles owed
