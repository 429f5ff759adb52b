--cable 6 --pane 2x1.5 --to 10 --obstacle 3,6,1.4,van --tick 1000 -o move.svg
Both moves take the trolley from 0 m to 10 m, with the pane 1.677 m above the floor.
There it hangs on 4.323 m of cable, and a swing takes 4.56 s.
Half a swing is 2.28 s, but the pulses start 2.00 s apart, which is 2 ticks of 1000 ms.
So they leave about 3.7% of the swing that one full push would start.
Any pulses that overlap add up.

Timed move: 21.00 s, at up to 1.000 m/s
command  from tick  to tick       at     for        amount
lift             0        3   0.00 s  3.00 s       1.677 m
¼ push           3        5   3.00 s  2.00 s   0.1250 m/s²
½ push           5        7   5.00 s  2.00 s   0.2500 m/s²
¼ push           7        9   7.00 s  2.00 s   0.1250 m/s²
¼ brake         13       15  13.00 s  2.00 s  -0.1250 m/s²
½ brake         15       17  15.00 s  2.00 s  -0.2500 m/s²
¼ brake         17       19  17.00 s  2.00 s  -0.1250 m/s²
lower           19       21  19.00 s  2.00 s       1.477 m

Ordinary move: 17.00 s, at up to 1.000 m/s
command     from tick  to tick       at     for        amount
lift                0        3   0.00 s  3.00 s       1.677 m
full push           3        5   3.00 s  2.00 s   0.5000 m/s²
full brake         13       15  13.00 s  2.00 s  -0.5000 m/s²
lower              15       17  15.00 s  2.00 s       1.477 m

Leftover sway, each way, if the cable isn't quite as measured
cable         length  ordinary   timed
10% shorter  3.891 m   80.2 cm  1.5 cm
5% shorter   4.107 m   72.9 cm  2.0 cm
as measured  4.323 m   63.2 cm  2.3 cm
5% longer    4.539 m   51.7 cm  2.5 cm
10% longer   4.755 m   38.9 cm  2.3 cm

The timed move hits nothing. The ordinary move hits nothing.
