# Station 1 is a printer at 6 Mbit/s, and station 2 is a laptop at 24 Mbit/s.
# Station 3 is a phone that wakes up late.
station 1 300
station 2 300
station 3 300
active 1
active 2

# After each `next`, the access point sends one frame to the station that was named.
next
tx 1 6000000 1500 0 20
next
tx 2 24000000 1500 0 20
next
tx 2 24000000 1500 1 20
next
tx 2 24000000 1500 0 20

active 3
next
tx 3 54000000 1500 0 20
next
tx 3 54000000 200 0 20
idle 3
next
tx 1 6000000 1500 0 20
next
tx 2 24000000 1500 0 20
next
tx 2 24000000 1500 0 20
next
tx 2 24000000 1500 0 20
next
tx 2 24000000 1500 0 20
