# A made-up run of a 2 by 2 probe card. Site 2's needle sticks at the 12th touchdown, and is caught
# at the 14th, with the skew flag still down. It's cleaned and released, and its dies are retested.
sites 4
bins FPPFFF
skew 2500 15
stuck 3
origin 0 0
row oooooooo
row oooooooo
row oooooooo
row oooooooo
row oooooooo
row oooooooo
row oooooooo
row oooooooo

wafer
touchdown 0,0,1 1,0,1 0,1,1 1,1,1
touchdown 2,0,1 3,0,3 2,1,1 3,1,1
touchdown 4,0,2 5,0,1 4,1,1 5,1,1
touchdown 6,0,1 7,0,1 6,1,4 7,1,1
touchdown 0,2,1 1,2,1 0,3,1 1,3,1
touchdown 2,2,3 3,2,1 2,3,1 3,3,1
touchdown 4,2,1 5,2,1 4,3,2 5,3,1
touchdown 6,2,1 7,2,1 6,3,1 7,3,1
touchdown 0,4,1 1,4,1 0,5,1 1,5,2
touchdown 2,4,1 3,4,1 2,5,1 3,5,1
touchdown 4,4,1 5,4,1 4,5,1 5,5,1
touchdown 6,4,1 7,4,1 6,5,5 7,5,1
touchdown 0,6,1 1,6,2 0,7,5 1,7,1
touchdown 2,6,1 3,6,1 2,7,5 3,7,1

# The needle is cleaned. Two of its three dies were good.
release 2
touchdown - - 6,5,1 -
touchdown - - 0,7,3 -
touchdown - - 2,7,1 -

touchdown 4,6,1 5,6,1 4,7,1 5,7,3
touchdown 6,6,1 7,6,1 6,7,1 7,7,1
