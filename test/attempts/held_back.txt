--cable 6 --pane 2x1.5 --to 10 --obstacle 3,6,2.5,van --obstacle 11.6,12,7,wall
push 100% at 0 for 2
brake 100% at 10 for 2
---
Both moves take the trolley from 0 m to 10 m, with the pane 2.813 m above the floor.
There it hangs on 3.187 m of cable, and a swing takes 4.05 s.
So the pulses start half a swing apart, which is 101 ticks of 20 ms.
Any pulses that overlap add up.

Timed move: 22.56 s, at up to 1.000 m/s
command  from tick  to tick       at     for        amount
lift             0      188   0.00 s  3.76 s       2.813 m
¼ push         188      251   3.76 s  1.26 s   0.1984 m/s²
½ push         289      352   5.78 s  1.26 s   0.3968 m/s²
¼ push         390      453   7.80 s  1.26 s   0.1984 m/s²
¼ brake        688      751  13.76 s  1.26 s  -0.1984 m/s²
½ brake        789      852  15.78 s  1.26 s  -0.3968 m/s²
¼ brake        890      953  17.80 s  1.26 s  -0.1984 m/s²
lower          953     1128  19.06 s  3.50 s       2.613 m

Ordinary move: 18.52 s, at up to 1.000 m/s
command     from tick  to tick       at     for        amount
lift                0      188   0.00 s  3.76 s       2.813 m
full push         188      251   3.76 s  1.26 s   0.7937 m/s²
full brake        688      751  13.76 s  1.26 s  -0.7937 m/s²
lower             751      926  15.02 s  3.50 s       2.613 m

Attempt: 18.52 s, at up to 1.000 m/s
command  from tick  to tick       at     for        amount  swing after
lift             0      188   0.00 s  3.76 s       2.813 m       0.0 cm
push           188      250   3.76 s  1.24 s   0.8000 m/s²      52.5 cm
push           250      251   5.00 s  0.02 s   0.4000 m/s²      52.8 cm
brake          688      750  13.76 s  1.24 s  -0.8000 m/s²     103.9 cm
brake          750      751  15.00 s  0.02 s  -0.4000 m/s²     104.2 cm
lower          751      926  15.02 s  3.50 s       2.613 m     129.3 cm
The drive held the lever back for 1.52 s in all.

Leftover sway, each way, if the cable isn't quite as measured
cable         length  ordinary   timed   attempt
10% shorter  2.868 m  117.0 cm  0.4 cm  117.2 cm
5% shorter   3.028 m  125.2 cm  0.1 cm  125.4 cm
as measured  3.187 m  129.0 cm  0.0 cm  129.3 cm
5% longer    3.346 m  128.6 cm  0.1 cm  129.0 cm
10% longer   3.506 m  124.7 cm  0.4 cm  125.0 cm

The timed move hits nothing. The ordinary move hits the wall at 11.6 m after 14.79 s.
The attempt stops at the destination, and hits the wall at 11.6 m after 14.78 s.
