# Large rosso stays buried in a thin floor, so more of it is sprinkled on top and rolled flush.
cement #e9e2d4

color rosso   #b4533a
color carrara #f8f7f3
color nero    #2b2a2c

#     color    size (mm)  shape  parts
chips rosso    16-25      chunk  5
chips carrara  5-9        chunk  3
chips nero     2-4        chunk  2

#        color  size (mm)  shape  kg per square meter
sprinkle rosso  16-25      chunk  10

fill 55%
thickness 19
