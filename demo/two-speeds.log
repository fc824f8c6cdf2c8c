# A printer at 6 Mbit/s and a laptop at 24 Mbit/s.
station 1 300
station 2 300
active 1
active 2
next
tx 1 6000000 1500 0 20
next
tx 2 24000000 1500 0 20
next
tx 2 24000000 1500 0 20
next
tx 2 24000000 1500 0 20
next
tx 2 24000000 1500 0 20
next
