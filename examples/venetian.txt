# A warm Venetian floor: large marble in a pale cement, with fine chips between.
cement #e9e2d4

color rosso   #b4533a
color salmon  #dfa188
color verde   #4f6b5c
color ochre   #d3a24c
color carrara #f8f7f3
color nero    #2b2a2c

#     color    size (mm)  shape  parts
chips rosso    10-17      chunk  14
chips salmon   9-16       chunk  16
chips verde    7-13       chunk  12
chips carrara  6-12       chunk  18
chips ochre    4-8        chunk  10
chips salmon   2-5        chunk  10
chips carrara  2-4        chunk  10
chips nero     2-4        chunk  6

fill 56%
thickness 25
depths 0.5 1 2 3 5 8

# The client wants a full floor, with some red in it.
look cement 38%
look rosso  7%
