# A made-up run of a 2 by 2 probe card. On the second wafer, site 2's needle sticks at the
# 13th touchdown, and its dies go to bin 5 from then on. The first has three bad reports.
sites 4
bins FPPFFF
skew 2500 15
origin -7 -7
row ....oooooo....
row ...oooooooo...
row ..oooooooooo..
row .oooooooooooo.
row oooooooooooooo
row oooooooooooooo
row oooooooooooooo
row oooooooooooooo
row oooooooooooooo
row oooooooooooooo
row .oooooooooooo.
row ..oooooooooo..
row ...oooooooo...
row ....oooooo....

wafer
touchdown -5,-7,4 - - -4,-6,1
touchdown -3,-7,1 -2,-7,1 -3,-6,1 -2,-6,1
touchdown -1,-7,1 0,-7,2 -1,-6,2 0,-6,1
touchdown 1,-7,1 2,-7,1 1,-6,1 2,-6,1
touchdown - - 3,-6,1 -
touchdown - - 5,-4,1 -
touchdown 3,-5,3 4,-5,2 3,-4,2 4,-4,2
touchdown 1,-5,1 2,-5,1 1,-4,1 2,-4,1
touchdown -1,-5,2 0,-5,2 -1,-4,1 0,-4,1
touchdown -3,-5,1 -2,-5,1 -3,-4,1 -2,-4,1
touchdown - -2,-5,1 - -
touchdown -5,-5,1 -4,-5,3 -5,-4,2 -4,-4,1
touchdown - - - -6,-4,1
touchdown -7,-3,2 -6,-3,1 -7,-2,2 -6,-2,2
touchdown -5,-3,1 -4,-3,1 -5,-2,1 -4,-2,1
touchdown -3,-3,1 -2,-3,1 -3,-2,2 -2,-2,1
touchdown -1,-3,1 0,-3,1 -1,-2,1 0,-2,1
touchdown 1,-3,1 2,-3,1 1,-2,4 2,-2,1
touchdown 3,-3,1 4,-3,1 3,-2,1 4,-2,1
touchdown 5,-3,1 6,-3,1 5,-2,1 6,-2,1
touchdown 5,-1,2 6,-1,1 5,0,1 6,0,1
touchdown 3,-1,1 4,-1,1 3,0,1 4,0,1
touchdown 1,-1,1 2,-1,1 1,0,1 2,0,1
touchdown -1,-1,2 0,-1,3 -1,0,1 0,0,3
touchdown -3,-1,1 -2,-1,1 -3,0,3 -2,0,1
touchdown -5,-1,1 -4,-1,3 -5,0,1 -4,0,2
touchdown -7,-1,1 -6,-1,1 -7,0,1 -6,0,1
touchdown -7,1,1 -6,1,3 -7,2,1 -6,2,1
touchdown -5,1,1 -4,1,1 -5,2,1 -4,2,1
touchdown -3,1,1 -2,1,1 -3,2,4 -2,2,1
touchdown -1,1,1 0,1,1 -1,2,1 0,2,99
touchdown 1,1,1 2,1,1 1,2,1 2,2,1
touchdown 3,1,1 4,1,4 3,2,1 4,2,1
touchdown 5,1,1 6,1,1 5,2,4 6,2,1
touchdown 5,3,1 - - -
touchdown 3,3,1 4,3,1 3,4,1 4,4,1
touchdown 1,3,2 2,3,2 1,4,1 2,4,1
touchdown -1,3,1 0,3,1 -1,4,1 0,4,1
touchdown -3,3,2 -2,3,1 -3,4,1 -2,4,3
touchdown -5,3,1 -4,3,4 -5,4,1 -4,4,2
touchdown - -6,3,1 - -
touchdown - -4,5,1 - -
touchdown -3,5,1 -2,5,1 -3,6,1 -2,6,1
touchdown -1,5,2 0,5,2 -1,6,3 0,6,1
touchdown 1,5,1 2,5,1 1,6,1 2,6,2
touchdown 3,5,1 - - -

wafer
touchdown - - - -4,-6,1
touchdown -3,-7,1 -2,-7,1 -3,-6,3 -2,-6,3
touchdown -1,-7,1 0,-7,4 -1,-6,3 0,-6,1
touchdown 1,-7,1 2,-7,2 1,-6,1 2,-6,3
touchdown - - 3,-6,1 -
touchdown - - 5,-4,1 -
touchdown 3,-5,1 4,-5,1 3,-4,1 4,-4,1
touchdown 1,-5,3 2,-5,1 1,-4,1 2,-4,3
touchdown -1,-5,1 0,-5,2 -1,-4,1 0,-4,2
touchdown -3,-5,1 -2,-5,2 -3,-4,1 -2,-4,2
touchdown -5,-5,1 -4,-5,1 -5,-4,1 -4,-4,2
touchdown - - - -6,-4,1
touchdown -7,-3,1 -6,-3,1 -7,-2,5 -6,-2,1
touchdown -5,-3,1 -4,-3,1 -5,-2,5 -4,-2,1
touchdown -3,-3,1 -2,-3,1 -3,-2,5 -2,-2,1
touchdown -1,-3,1 0,-3,2 -1,-2,5 0,-2,1
touchdown 1,-3,1 2,-3,1 1,-2,5 2,-2,1
touchdown 3,-3,1 4,-3,1 3,-2,5 4,-2,1
touchdown 5,-3,1 6,-3,1 5,-2,5 6,-2,1
touchdown 5,-1,1 6,-1,2 5,0,5 6,0,1
touchdown 3,-1,2 4,-1,1 3,0,5 4,0,2
touchdown 1,-1,1 2,-1,1 1,0,5 2,0,2
touchdown -1,-1,1 0,-1,1 -1,0,5 0,0,1
touchdown -3,-1,1 -2,-1,2 -3,0,5 -2,0,1
touchdown -5,-1,1 -4,-1,1 -5,0,5 -4,0,1
touchdown -7,-1,1 -6,-1,1 -7,0,5 -6,0,2
touchdown -7,1,1 -6,1,1 -7,2,5 -6,2,1
touchdown -5,1,1 -4,1,1 -5,2,5 -4,2,2
touchdown -3,1,1 -2,1,2 -3,2,5 -2,2,2
touchdown -1,1,1 0,1,1 -1,2,5 0,2,1
touchdown 1,1,1 2,1,1 1,2,5 2,2,1
touchdown 3,1,1 4,1,1 3,2,5 4,2,1
touchdown 5,1,2 6,1,1 5,2,5 6,2,1
touchdown 5,3,1 - - -
touchdown 3,3,1 4,3,1 3,4,5 4,4,1
touchdown 1,3,1 2,3,1 1,4,5 2,4,1
touchdown -1,3,1 0,3,3 -1,4,5 0,4,2
touchdown -3,3,2 -2,3,3 -3,4,5 -2,4,1
touchdown -5,3,1 -4,3,1 -5,4,5 -4,4,1
touchdown - -6,3,3 - -
touchdown - -4,5,1 - -
touchdown -3,5,1 -2,5,1 -3,6,5 -2,6,1
touchdown -1,5,2 0,5,1 -1,6,5 0,6,1
touchdown 1,5,1 2,5,2 1,6,5 2,6,1
touchdown 3,5,1 - - -
