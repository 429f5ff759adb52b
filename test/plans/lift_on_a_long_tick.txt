--cable 6 --pane 2x1.5 --to -8 --pulses 2 --tick 1000 --obstacle -10,-9.3,7,wall -o move.svg
Both moves take the trolley from 0 m to -8 m, with the pane 2.475 m above the floor.
There it hangs on 3.525 m of cable, and a swing takes 4.21 s.
Half a swing is 2.10 s, but the pulses start 2.00 s apart, which is 2 ticks of 1000 ms.
So they leave about 7.7% of the swing that one full push would start.
Any pulses that overlap add up.
The lift is higher than the way needs. With the lowest lift, the pane or its swing would come within 0.2 m of the wall at -10 m.

Timed move: 20.00 s, at up to 1.000 m/s
command  from tick  to tick       at     for        amount
lift             0        4   0.00 s  4.00 s       2.475 m
½ push           4        6   4.00 s  2.00 s  -0.2500 m/s²
½ push           6        8   6.00 s  2.00 s  -0.2500 m/s²
½ brake         12       14  12.00 s  2.00 s   0.2500 m/s²
½ brake         14       16  14.00 s  2.00 s   0.2500 m/s²
lower           16       20  16.00 s  4.00 s       2.275 m

Ordinary move: 18.00 s, at up to 1.000 m/s
command     from tick  to tick       at     for        amount
lift                0        4   0.00 s  4.00 s       2.475 m
full push           4        6   4.00 s  2.00 s  -0.5000 m/s²
full brake         12       14  12.00 s  2.00 s   0.5000 m/s²
lower              14       18  14.00 s  4.00 s       2.275 m

Leftover sway, each way, if the cable isn't quite as measured
cable         length  ordinary   timed
10% shorter  3.172 m    6.0 cm  0.1 cm
5% shorter   3.349 m   18.0 cm  0.8 cm
as measured  3.525 m   29.5 cm  2.3 cm
5% longer    3.701 m   40.3 cm  4.5 cm
10% longer   3.877 m   50.5 cm  7.2 cm

The timed move hits nothing. The ordinary move hits the wall at -10 m after 13.11 s.
