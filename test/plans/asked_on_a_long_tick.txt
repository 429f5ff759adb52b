--cable 6 --pane 2x1.5 --to 10 --pulses 2 --tick 600 --lift 2 -o move.svg
Both moves take the trolley from 0 m to 10 m, with the pane 2 m above the floor.
There it hangs on 4 m of cable, and a swing takes 4.42 s.
Half a swing is 2.21 s, but the pulses start 2.40 s apart, which is 4 ticks of 600 ms.
So they leave about 13.3% of the swing that one full push would start.
Any pulses that overlap add up.
The lift is the one that you asked for.

Timed move: 19.80 s, at up to 0.980 m/s
command  from tick  to tick       at     for        amount
lift             0        5   0.00 s  3.00 s           2 m
½ push           5        8   3.00 s  1.80 s   0.2723 m/s²
½ push           9       12   5.40 s  1.80 s   0.2723 m/s²
½ brake         22       25  13.20 s  1.80 s  -0.2723 m/s²
½ brake         26       29  15.60 s  1.80 s  -0.2723 m/s²
lower           29       33  17.40 s  2.40 s         1.8 m

Ordinary move: 17.40 s, at up to 0.980 m/s
command     from tick  to tick       at     for        amount
lift                0        5   0.00 s  3.00 s           2 m
full push           5        8   3.00 s  1.80 s   0.5447 m/s²
full brake         22       25  13.20 s  1.80 s  -0.5447 m/s²
lower              25       29  15.00 s  2.40 s         1.8 m

Leftover sway, each way, if the cable isn't quite as measured
cable         length  ordinary    timed
10% shorter  3.600 m   98.5 cm  19.9 cm
5% shorter   3.800 m   95.3 cm  15.9 cm
as measured  4.000 m   90.0 cm  11.9 cm
5% longer    4.200 m   82.8 cm   8.2 cm
10% longer   4.400 m   74.0 cm   5.0 cm

The timed move hits nothing. The ordinary move hits nothing.
