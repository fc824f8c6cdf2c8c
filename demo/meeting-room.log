# Station 1 is the meeting room's camera at 12 Mbit/s, and gets three times a laptop's air.
# Station 2 is a laptop at 24 Mbit/s. Station 3 is a guest at 54 Mbit/s, and gets a quarter of the
# laptop's air.
station 1 300
station 2 300
station 3 300
weight 1 300
weight 3 25
active 1
active 2
active 3

next
tx 1 12000000 1500 0 20
next
tx 2 24000000 1500 0 20
next
tx 3 54000000 1500 0 20
next
tx 1 12000000 1500 0 20
next
tx 2 24000000 1500 0 20
next
tx 1 12000000 1500 0 20
next
tx 3 54000000 1500 0 20
next
tx 1 12000000 1500 0 20
next
tx 2 24000000 1500 0 20
next
tx 1 12000000 1500 0 20
next
tx 2 24000000 1500 0 20
next
tx 1 12000000 1500 0 20
