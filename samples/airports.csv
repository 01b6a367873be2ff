airport,offset
AKL,+13:00
DEL,+05:30
DXB,+04:00
HNL,-10:00
JFK,-05:00
LHR,+00:00
