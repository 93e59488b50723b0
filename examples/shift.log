# Two reels come off the paper machine.
reel R1 length 9000m width 4100mm
reel R2 length 8000m width 4100mm
defect D1 on R1 along 3998.5m..4002m across 2000mm..2100mm wrinkle
defect D2 on R2 along 7000m..7000.04m across 300mm..340mm hole

# The first set, and then one that finishes R1 and goes on with R2.
slit R1 5000m into waste 100mm, A 1950mm, B rest
slit R1 + R2 2000m into waste 100mm, C 1950mm, D rest

# D is rewound, and the start of C is thrown away.
rewind D into E
scrap C 10m
