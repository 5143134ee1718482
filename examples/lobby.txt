cement #e9e2d4
color rosso #b4533a
color nero  black

chips rosso 8-14 chunk 3   # three parts of large red chips
chips nero  2-4  shard 1
fill 45%
thickness 19

look cement 60%
look rosso  25%
