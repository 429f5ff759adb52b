--cable 6 --pane 2x1.5 --to 10 --obstacle 3,6,1.4,van --pulses 2 --tick 160 -o move.svg
Both moves take the trolley from 0 m to 10 m, with the pane 1.683 m above the floor.
There it hangs on 4.317 m of cable, and a swing takes 4.56 s.
So the pulses start half a swing apart, which is 14 ticks of 160 ms.
Any pulses that overlap add up.

Timed move: 18.08 s, at up to 0.992 m/s
command  from tick  to tick       at     for        amount
lift             0       15   0.00 s  2.40 s       1.683 m
½ push          15       23   2.40 s  1.28 s   0.3875 m/s²
½ push          29       37   4.64 s  1.28 s   0.3875 m/s²
½ brake         78       86  12.48 s  1.28 s  -0.3875 m/s²
½ brake         92      100  14.72 s  1.28 s  -0.3875 m/s²
lower          100      113  16.00 s  2.08 s       1.483 m

Ordinary move: 15.84 s, at up to 0.992 m/s
command     from tick  to tick       at     for        amount
lift                0       15   0.00 s  2.40 s       1.683 m
full push          15       23   2.40 s  1.28 s   0.7750 m/s²
full brake         78       86  12.48 s  1.28 s  -0.7750 m/s²
lower              86       99  13.76 s  2.08 s       1.483 m

Leftover sway, each way, if the cable isn't quite as measured
cable         length  ordinary   timed
10% shorter  3.885 m  104.4 cm  3.9 cm
5% shorter   4.101 m   94.4 cm  0.4 cm
as measured  4.317 m   81.9 cm  2.2 cm
5% longer    4.533 m   67.7 cm  3.9 cm
10% longer   4.749 m   52.4 cm  4.6 cm

The timed move hits nothing. The ordinary move hits nothing.
