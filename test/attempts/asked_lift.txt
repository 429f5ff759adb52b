--cable 6 --pane 2x1.5 --to 10 --obstacle 3,6,2.5,van --obstacle 11.6,12,7,wall --lift 3
push 50% at 0 for 2.5
brake 50% at 9.92 for 2.5
---
Both moves take the trolley from 0 m to 10 m, with the pane 3 m above the floor.
There it hangs on 3 m of cable, and a swing takes 3.96 s.
So the pulses start half a swing apart, which is 99 ticks of 20 ms.
Any pulses that overlap add up.
The lift is the one that you asked for.

Timed move: 22.96 s, at up to 1.000 m/s
command  from tick  to tick       at     for        amount
lift             0      200   0.00 s  4.00 s           3 m
¼ push         200      263   4.00 s  1.26 s   0.1984 m/s²
½ push         299      362   5.98 s  1.26 s   0.3968 m/s²
¼ push         398      461   7.96 s  1.26 s   0.1984 m/s²
¼ brake        700      763  14.00 s  1.26 s  -0.1984 m/s²
½ brake        799      862  15.98 s  1.26 s  -0.3968 m/s²
¼ brake        898      961  17.96 s  1.26 s  -0.1984 m/s²
lower          961     1148  19.22 s  3.74 s         2.8 m

Ordinary move: 19.00 s, at up to 1.000 m/s
command     from tick  to tick       at     for        amount
lift                0      200   0.00 s  4.00 s           3 m
full push         200      263   4.00 s  1.26 s   0.7937 m/s²
full brake        700      763  14.00 s  1.26 s  -0.7937 m/s²
lower             763      950  15.26 s  3.74 s         2.8 m

Attempt: 20.16 s, at up to 1.000 m/s
command  from tick  to tick       at     for        amount  swing after
lift             0      200   0.00 s  4.00 s           3 m       0.0 cm
push           200      325   4.00 s  2.50 s   0.4000 m/s²      28.0 cm
brake          696      821  13.92 s  2.50 s  -0.4000 m/s²      55.8 cm
lower          821     1008  16.42 s  3.74 s         2.8 m      60.4 cm

Leftover sway, each way, if the cable isn't quite as measured
cable         length  ordinary   timed  attempt
10% shorter  2.700 m  102.8 cm  0.4 cm  51.6 cm
5% shorter   2.850 m  114.3 cm  0.1 cm  56.2 cm
as measured  3.000 m  122.9 cm  0.0 cm  60.4 cm
5% longer    3.150 m  128.1 cm  0.1 cm  64.1 cm
10% longer   3.300 m  129.6 cm  0.4 cm  67.2 cm

The timed move hits nothing. The ordinary move hits the wall at 11.6 m after 14.91 s.
The attempt stops 0.08 m short of the destination, and hits the wall at 11.6 m after 16.17 s if the cable is 5% longer.
