--cable 4 --pane 4x1 --to 6 --clearance 0.05 --lift 1
push 100% at 0 for 1
brake 100% at 7.5 for 1
---
Both moves take the trolley from 0 m to 6 m, with the pane 1 m above the floor.
There it hangs on 3 m of cable, and a swing takes 3.96 s.
So the pulses start half a swing apart, which is 99 ticks of 20 ms.
Any pulses that overlap add up.
The lift is the one that you asked for.

Timed move: 13.84 s, at up to 1.000 m/s
command  from tick  to tick       at     for        amount
lift             0       67   0.00 s  1.34 s           1 m
¼ push          67      130   1.34 s  1.26 s   0.1984 m/s²
½ push         166      229   3.32 s  1.26 s   0.3968 m/s²
¼ push         265      328   5.30 s  1.26 s   0.1984 m/s²
¼ brake        367      430   7.34 s  1.26 s  -0.1984 m/s²
½ brake        466      529   9.32 s  1.26 s  -0.3968 m/s²
¼ brake        565      628  11.30 s  1.26 s  -0.1984 m/s²
lower          628      692  12.56 s  1.28 s        0.95 m

Ordinary move: 9.88 s, at up to 1.000 m/s
command     from tick  to tick      at     for        amount
lift                0       67  0.00 s  1.34 s           1 m
full push          67      130  1.34 s  1.26 s   0.7937 m/s²
full brake        367      430  7.34 s  1.26 s  -0.7937 m/s²
lower             430      494  8.60 s  1.28 s        0.95 m

Attempt: 11.12 s, at up to 0.800 m/s
command  from tick  to tick      at     for        amount  swing after
lift             0       67  0.00 s  1.34 s           1 m       0.0 cm
push            67      117  1.34 s  1.00 s   0.8000 m/s²      40.6 cm
brake          442      492  8.84 s  1.00 s  -0.8000 m/s²      27.4 cm
lower          492      556  9.84 s  1.28 s        0.95 m      27.3 cm

Leftover sway, each way, if the cable isn't quite as measured
cable         length  ordinary   timed  attempt
10% shorter  2.700 m   96.3 cm  0.3 cm  10.2 cm
5% shorter   2.850 m  102.4 cm  0.1 cm  18.7 cm
as measured  3.000 m  107.5 cm  0.0 cm  27.3 cm
5% longer    3.150 m  111.6 cm  0.1 cm  35.9 cm
10% longer   3.300 m  114.6 cm  0.3 cm  44.6 cm

The timed move hits nothing. The ordinary move hits the floor after 9.63 s.
The attempt stops at the destination, and hits the floor after 11.09 s.
