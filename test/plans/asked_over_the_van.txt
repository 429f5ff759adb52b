--cable 6 --pane 2x1.5 --to 10 --obstacle 3,6,2.5,van --obstacle 11.6,12,7,wall --lift 4 -o move.svg
Both moves take the trolley from 0 m to 10 m, with the pane 4 m above the floor.
There it hangs on 2 m of cable, and a swing takes 3.44 s.
So the pulses start half a swing apart, which is 86 ticks of 20 ms.
Any pulses that overlap add up.
The lift is the one that you asked for.

Timed move: 25.12 s, at up to 1.000 m/s
command  from tick  to tick       at     for        amount
lift             0      267   0.00 s  5.34 s           4 m
¼ push         267      330   5.34 s  1.26 s   0.1984 m/s²
½ push         353      416   7.06 s  1.26 s   0.3968 m/s²
¼ push         439      502   8.78 s  1.26 s   0.1984 m/s²
¼ brake        767      830  15.34 s  1.26 s  -0.1984 m/s²
½ brake        853      916  17.06 s  1.26 s  -0.3968 m/s²
¼ brake        939     1002  18.78 s  1.26 s  -0.1984 m/s²
lower         1002     1256  20.04 s  5.08 s         3.8 m

Ordinary move: 21.68 s, at up to 1.000 m/s
command     from tick  to tick       at     for        amount
lift                0      267   0.00 s  5.34 s           4 m
full push         267      330   5.34 s  1.26 s   0.7937 m/s²
full brake        767      830  15.34 s  1.26 s  -0.7937 m/s²
lower             830     1084  16.60 s  5.08 s         3.8 m

Leftover sway, each way, if the cable isn't quite as measured
cable         length  ordinary   timed
10% shorter  1.800 m    0.1 cm  0.0 cm
5% shorter   1.900 m   14.2 cm  0.0 cm
as measured  2.000 m   28.1 cm  0.0 cm
5% longer    2.100 m   42.2 cm  0.0 cm
10% longer   2.200 m   56.2 cm  0.1 cm

The timed move hits nothing. The ordinary move hits nothing.
