# Shell, glass and river pebbles in a dark cement. It has every shape of chip.
cement #1f2a33

color shell  #efe9dc
color brass  #c9a14e
color teal   #3f8f8c
color slate  #5d6b78
color coral  #d9765f

chips shell  12-24    flake   5
chips slate  8-14     pebble  8
chips teal   4-7      shard   5
chips coral  5-7      block   2
chips brass  2-3      shard   2
chips shell  1.5-3    chunk   3

fill 38%
thickness 16
depths 1 2 4 6
seed 7
