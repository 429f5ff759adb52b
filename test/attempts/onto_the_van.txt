--cable 6 --pane 2x1.5 --to 10 --obstacle 3,6,2.5,van --obstacle 11.6,12,7,wall
push 25% at 0 for 4
brake 25% at 8.2 for 4
---
Both moves take the trolley from 0 m to 10 m, with the pane 2.813 m above the floor.
There it hangs on 3.187 m of cable, and a swing takes 4.05 s.
So the pulses start half a swing apart, which is 101 ticks of 20 ms.
Any pulses that overlap add up.

Timed move: 22.56 s, at up to 1.000 m/s
command  from tick  to tick       at     for        amount
lift             0      188   0.00 s  3.76 s       2.813 m
¼ push         188      251   3.76 s  1.26 s   0.1984 m/s²
½ push         289      352   5.78 s  1.26 s   0.3968 m/s²
¼ push         390      453   7.80 s  1.26 s   0.1984 m/s²
¼ brake        688      751  13.76 s  1.26 s  -0.1984 m/s²
½ brake        789      852  15.78 s  1.26 s  -0.3968 m/s²
¼ brake        890      953  17.80 s  1.26 s  -0.1984 m/s²
lower          953     1128  19.06 s  3.50 s       2.613 m

Ordinary move: 18.52 s, at up to 1.000 m/s
command     from tick  to tick       at     for        amount
lift                0      188   0.00 s  3.76 s       2.813 m
full push         188      251   3.76 s  1.26 s   0.7937 m/s²
full brake        688      751  13.76 s  1.26 s  -0.7937 m/s²
lower             751      926  15.02 s  3.50 s       2.613 m

Attempt: 19.46 s, at up to 0.800 m/s
command  from tick  to tick       at     for        amount  swing after
lift             0      188   0.00 s  3.76 s       2.813 m       0.0 cm
push           188      388   3.76 s  4.00 s   0.2000 m/s²       0.6 cm
brake          598      798  11.96 s  4.00 s  -0.2000 m/s²       0.1 cm
lower          798      973  15.96 s  3.50 s       2.613 m       0.1 cm

Leftover sway, each way, if the cable isn't quite as measured
cable         length  ordinary   timed  attempt
10% shorter  2.868 m  117.0 cm  0.4 cm   0.9 cm
5% shorter   3.028 m  125.2 cm  0.1 cm   0.2 cm
as measured  3.187 m  129.0 cm  0.0 cm   0.1 cm
5% longer    3.346 m  128.6 cm  0.1 cm   0.1 cm
10% longer   3.506 m  124.7 cm  0.4 cm   0.9 cm

The timed move hits nothing. The ordinary move hits the wall at 11.6 m after 14.79 s.
The attempt stops 3.44 m short of the destination, and hits the van at 3 m after 16.38 s.
