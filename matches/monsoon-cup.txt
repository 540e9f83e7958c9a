# The final of the Monsoon Cup. The match, its teams and its players are all invented.
overs 3

team Konkan Kestrels
players Arjun, Bhavin, Chetan, Dev, Eshan
bowlers Dev, Eshan

team Deccan Dynamos
players Kabir, Lokesh, Naveen, Omkar, Pranav
bowlers Omkar, Pranav

ball 1 runs 4
ball 2 runs 1
ball 3 runs 4
ball 4 runs 0
ball 5 runs 1
# The batters had come back for a second, so the other one has been on strike ever since.
amend 2 runs 2
ball 6 runs 2

ball 7 runs 6
ball 8 runs 0
ball 9 runs 1
ball 10 runs 0
ball 11 runs 4
ball 12 runs 1
ball 13 runs 2
# The umpire's signal was missed, so delivery 13 belongs to the second over.
amend 8 wide 0

ball 14 out Bhavin
ball 15 runs 1
ball 16 runs 6
ball 17 noball 1
ball 18 runs 0
ball 19 runs 4
ball 20 runs 1

innings 2
ball 21 runs 4
ball 22 runs 4
# The replay shows that it cleared the rope. The old scorer copes with this one.
amend 22 runs 6
ball 23 runs 1
ball 24 out Lokesh
ball 25 runs 4
# That wasn't a single, so it can't have been Lokesh who was out.
amend 23 runs 2
ball 26 runs 1
amend 24 out Kabir

ball 27 runs 2
ball 28 wide 0
ball 29 runs 6
ball 30 runs 1
ball 31 runs 0
ball 32 out Lokesh
ball 33 runs 1

ball 34 runs 4
ball 35 runs 2
ball 36 runs 0
ball 37 runs 1
ball 38 runs 4
ball 39 runs 4
