wafer 1
  touchdown 1: site 0: refused (-5, -7) in bin 4: off the map
  touchdown 11: site 1: refused (-2, -5) in bin 1: already counted
  touchdown 31: site 3: refused (0, 2) in bin 99: unknown bin
  accepted: 155
  bin 1: 119
  bin 2: 22
  bin 3: 9
  bin 4: 5
  site 0: 38 passed, 1 failed, in line
  site 1: 33 passed, 6 failed, in line
  site 2: 34 passed, 5 failed, in line
  site 3: 36 passed, 2 failed, in line
wafer 2
  touchdown 17: skew flag up, site 2 low
  accepted: 156
  bin 1: 96
  bin 2: 21
  bin 3: 9
  bin 4: 1
  bin 5: 29
  site 0: 38 passed, 1 failed, high
  site 1: 35 passed, 4 failed, in line
  site 2: 8 passed, 31 failed, low
  site 3: 36 passed, 3 failed, in line
