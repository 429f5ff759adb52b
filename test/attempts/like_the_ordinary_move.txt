--cable 6 --pane 2x1.5 --to 12 --acceleration 1 --obstacle 13.35,17,3.2,van --lift 4
push 100% at 0 for 1
brake 100% at 12 for 1
---
Both moves take the trolley from 0 m to 12 m, with the pane 4 m above the floor.
There it hangs on 2 m of cable, and a swing takes 3.44 s.
So the pulses start half a swing apart, which is 86 ticks of 20 ms.
Any pulses that overlap add up.
The lift is the one that you asked for.

Timed move: 26.86 s, at up to 1.000 m/s
command  from tick  to tick       at     for        amount
lift             0      267   0.00 s  5.34 s           4 m
¼ push         267      317   5.34 s  1.00 s   0.2500 m/s²
½ push         353      403   7.06 s  1.00 s   0.5000 m/s²
¼ push         439      489   8.78 s  1.00 s   0.2500 m/s²
¼ brake        867      917  17.34 s  1.00 s  -0.2500 m/s²
½ brake        953     1003  19.06 s  1.00 s  -0.5000 m/s²
¼ brake       1039     1089  20.78 s  1.00 s  -0.2500 m/s²
lower         1089     1343  21.78 s  5.08 s         3.8 m

Ordinary move: 23.42 s, at up to 1.000 m/s
command     from tick  to tick       at     for        amount
lift                0      267   0.00 s  5.34 s           4 m
full push         267      317   5.34 s  1.00 s   1.0000 m/s²
full brake        867      917  17.34 s  1.00 s  -1.0000 m/s²
lower             917     1171  18.34 s  5.08 s         3.8 m

Attempt: 23.42 s, at up to 1.000 m/s
command  from tick  to tick       at     for        amount  swing after
lift             0      267   0.00 s  5.34 s           4 m       0.0 cm
push           267      317   5.34 s  1.00 s   1.0000 m/s²      44.2 cm
brake          867      917  17.34 s  1.00 s  -1.0000 m/s²      87.2 cm
lower          917     1171  18.34 s  5.08 s         3.8 m     119.8 cm

Leftover sway, each way, if the cable isn't quite as measured
cable         length  ordinary   timed   attempt
10% shorter  1.800 m  109.1 cm  0.3 cm  109.1 cm
5% shorter   1.900 m  117.3 cm  0.1 cm  117.3 cm
as measured  2.000 m  119.8 cm  0.0 cm  119.8 cm
5% longer    2.100 m  117.3 cm  0.1 cm  117.3 cm
10% longer   2.200 m  110.8 cm  0.2 cm  110.8 cm

The timed move hits nothing. The ordinary move hits the van at 13.35 m after 19.55 s.
The attempt stops at the destination, and hits the van at 13.35 m after 19.55 s.
