--cable 6 --pane 2x1.5 --to 10 --pulses 2 --obstacle 11.21,12,7,wall --lift 5.5 -o move.svg
Both moves take the trolley from 0 m to 10 m, with the pane 5.5 m above the floor.
There it hangs on 0.5 m of cable, and a swing takes 2.59 s.
So the pulses start half a swing apart, which is 65 ticks of 20 ms.
Any pulses that overlap add up.
The lift is the one that you asked for.

Timed move: 26.98 s, at up to 1.000 m/s
command  from tick  to tick       at     for        amount
lift             0      367   0.00 s  7.34 s         5.5 m
½ push         367      430   7.34 s  1.26 s   0.3968 m/s²
½ push         432      495   8.64 s  1.26 s   0.3968 m/s²
½ brake        867      930  17.34 s  1.26 s  -0.3968 m/s²
½ brake        932      995  18.64 s  1.26 s  -0.3968 m/s²
lower          995     1349  19.90 s  7.08 s         5.3 m

Ordinary move: 25.68 s, at up to 1.000 m/s
command     from tick  to tick       at     for        amount
lift                0      367   0.00 s  7.34 s         5.5 m
full push         367      430   7.34 s  1.26 s   0.7937 m/s²
full brake        867      930  17.34 s  1.26 s  -0.7937 m/s²
lower             930     1284  18.60 s  7.08 s         5.3 m

Leftover sway, each way, if the cable isn't quite as measured
cable         length  ordinary   timed
10% shorter  0.450 m   20.2 cm  0.5 cm
5% shorter   0.475 m   23.6 cm  0.4 cm
as measured  0.500 m   27.0 cm  0.2 cm
5% longer    0.525 m   30.4 cm  0.1 cm
10% longer   0.550 m   33.6 cm  0.4 cm

The timed move hits nothing. The ordinary move hits the wall at 11.21 m after 17.94 s.
