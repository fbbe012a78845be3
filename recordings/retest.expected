wafer 1
  touchdown 14: site 2 stuck
  release: site 2: took back 3
  accepted: 64
  bin 1: 55
  bin 2: 4
  bin 3: 4
  bin 4: 1
  site 0: 15 passed, 1 failed, in line
  site 1: 15 passed, 1 failed, in line
  site 2: 14 passed, 2 failed, in line
  site 3: 15 passed, 1 failed, in line
