--cable 6 --pane 2x1.5 --to 28 --pulses 2 --cable-error 20
push 100% at 0 for 0.5
push 100% at 2.56 for 0.5
brake 100% at 35 for 0.5
brake 100% at 37.56 for 0.5
---
Both moves take the trolley from 0 m to 28 m, with the pane 0.277 m above the floor.
There it hangs on 5.723 m of cable, and a swing takes 5.14 s.
So the pulses start half a swing apart, which is 128 ticks of 20 ms.
Any pulses that overlap add up.

Timed move: 32.32 s, at up to 1.000 m/s
command  from tick  to tick       at     for        amount
lift             0       19   0.00 s  0.38 s       0.277 m
½ push          19       82   0.38 s  1.26 s   0.3968 m/s²
½ push         147      210   2.94 s  1.26 s   0.3968 m/s²
½ brake       1419     1482  28.38 s  1.26 s  -0.3968 m/s²
½ brake       1547     1610  30.94 s  1.26 s  -0.3968 m/s²
lower         1610     1616  32.20 s  0.12 s       0.077 m

Ordinary move: 29.76 s, at up to 1.000 m/s
command     from tick  to tick       at     for        amount
lift                0       19   0.00 s  0.38 s       0.277 m
full push          19       82   0.38 s  1.26 s   0.7937 m/s²
full brake       1419     1482  28.38 s  1.26 s  -0.7937 m/s²
lower            1482     1488  29.64 s  0.12 s       0.077 m

Attempt: 38.56 s, at up to 0.800 m/s
command  from tick  to tick       at     for        amount  swing after
lift             0       19   0.00 s  0.38 s       0.277 m       0.0 cm
push            19       44   0.38 s  0.50 s   0.8000 m/s²      31.8 cm
push           147      172   2.94 s  0.50 s   0.8000 m/s²       0.3 cm
brake         1769     1794  35.38 s  0.50 s  -0.8000 m/s²      32.1 cm
brake         1897     1922  37.94 s  0.50 s  -0.8000 m/s²       0.4 cm
lower         1922     1928  38.44 s  0.12 s       0.077 m       0.4 cm

Leftover sway, each way, if the cable isn't quite as measured
cable            length  ordinary   timed  attempt
20% shorter     4.578 m    5.9 cm  0.6 cm  17.2 cm
11.95% shorter  5.039 m   96.7 cm  7.7 cm   5.7 cm
10% shorter     5.151 m  112.6 cm  7.4 cm   3.2 cm
as measured     5.723 m  143.1 cm  0.8 cm   0.4 cm
10% longer      6.295 m   99.4 cm  7.1 cm   9.1 cm
20% longer      6.868 m   15.3 cm  2.1 cm  13.8 cm

The timed move hits nothing. The ordinary move hits nothing.
The attempt stops at the destination, and hits nothing.
