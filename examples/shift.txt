Roll A: 5000m long, 1950mm wide, made on line 8
  stretch  from core  reel  along reel    across reel    direction
  1        0m..5000m  R1    4000m..9000m  100mm..2050mm  reversed
  defect  reel  from core     from outer end  across          extent  note
  D1      R1    4998m..5000m  0m..2m          1900mm..1950mm  part    wrinkle

Roll B: 5000m long, 2050mm wide, made on line 8
  stretch  from core  reel  along reel    across reel     direction
  1        0m..5000m  R1    4000m..9000m  2050mm..4100mm  reversed
  defect  reel  from core     from outer end  across     extent  note
  D1      R1    4998m..5000m  0m..2m          0mm..50mm  part    wrinkle

Roll C: 5990m long, 1950mm wide, made on line 9, last unwound on line 13
  stretch  from core     reel  along reel    across reel    direction
  1        0m..4000m     R1    0m..4000m     100mm..2050mm  reversed
  2        4000m..5990m  R2    6010m..8000m  100mm..2050mm  reversed
  defect  reel  from core        from outer end  across          extent  note
  D1      R1    0m..1.5m         5988.5m..5990m  1900mm..1950mm  part    wrinkle
  D2      R2    4999.96m..5000m  990m..990.04m   200mm..240mm    whole   hole

Roll E: 6000m long, 2050mm wide, made on line 12
  stretch  from core     reel  along reel    across reel     direction
  1        0m..2000m     R2    6000m..8000m  2050mm..4100mm  as made
  2        2000m..6000m  R1    0m..4000m     2050mm..4100mm  as made
  defect  reel  from core       from outer end  across     extent  note
  D1      R1    5998.5m..6000m  0m..1.5m        0mm..50mm  part    wrinkle

Left on reel R2: 6000m long, 4100mm wide, made on line 3, last unwound on line 9
  stretch  from core  reel  along reel  across reel  direction
  1        0m..6000m  R2    0m..6000m   0mm..4100mm  as made
  no defects

Waste
  line  reel  along reel    across reel    defects
  8     R1    4000m..9000m  0mm..100mm
  9     R1    0m..4000m     0mm..100mm
  9     R2    6000m..8000m  0mm..100mm
  13    R2    6000m..6010m  100mm..2050mm
