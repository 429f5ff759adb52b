--cable 10 --pane 3x1 --to 6 --pulses 2 --tick 1000 --obstacle 7.75,9,9,wall -o move.svg
Both moves take the trolley from 0 m to 6 m, with the pane 1.425 m above the floor.
There it hangs on 8.575 m of cable, and a swing takes 6.07 s.
So the pulses start half a swing apart, which is 3 ticks of 1000 ms.
Any pulses that overlap add up.
The lift is higher than the way needs. With the lowest lift, the pane or its swing would come within 0.2 m of the wall at 7.75 m.

Timed move: 15.00 s, at up to 1.000 m/s
command  from tick  to tick       at     for        amount
lift             0        2   0.00 s  2.00 s       1.425 m
½ push           2        4   2.00 s  2.00 s   0.2500 m/s²
½ push           5        7   5.00 s  2.00 s   0.2500 m/s²
½ brake          8       10   8.00 s  2.00 s  -0.2500 m/s²
½ brake         11       13  11.00 s  2.00 s  -0.2500 m/s²
lower           13       15  13.00 s  2.00 s       1.225 m

Ordinary move: 12.00 s, at up to 1.000 m/s
command     from tick  to tick       at     for        amount
lift                0        2   0.00 s  2.00 s       1.425 m
full push           2        4   2.00 s  2.00 s   0.5000 m/s²
full brake          8       10   8.00 s  2.00 s  -0.5000 m/s²
lower              10       12  10.00 s  2.00 s       1.225 m

Leftover sway, each way, if the cable isn't quite as measured
cable         length  ordinary   timed
10% shorter  7.717 m   17.4 cm  1.0 cm
5% shorter   8.146 m    5.4 cm  0.1 cm
as measured  8.575 m    6.3 cm  0.1 cm
5% longer    9.004 m   17.8 cm  1.0 cm
10% longer   9.432 m   29.0 cm  2.7 cm

The timed move hits nothing. The ordinary move hits nothing.
