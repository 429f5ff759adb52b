--cable 6 --pane 2x1.5 --to 10 --obstacle 3,6,1.4,van --pulses 2 --tick 186 -o move.svg
Both moves take the trolley from 0 m to 10 m, with the pane 1.683 m above the floor.
There it hangs on 4.317 m of cable, and a swing takes 4.56 s.
Half a swing is 2.28 s, but the pulses start 2.23 s apart, which is 12 ticks of 186 ms.
So they leave about 3.4% of the swing that one full push would start.
Any pulses that overlap add up.

Timed move: 18.04 s, at up to 0.996 m/s
command  from tick  to tick       at     for        amount
lift             0       13   0.00 s  2.42 s       1.683 m
½ push          13       20   2.42 s  1.30 s   0.3823 m/s²
½ push          25       32   4.65 s  1.30 s   0.3823 m/s²
½ brake         67       74  12.46 s  1.30 s  -0.3823 m/s²
½ brake         79       86  14.69 s  1.30 s  -0.3823 m/s²
lower           86       97  16.00 s  2.05 s       1.483 m

Ordinary move: 15.81 s, at up to 0.996 m/s
command     from tick  to tick       at     for        amount
lift                0       13   0.00 s  2.42 s       1.683 m
full push          13       20   2.42 s  1.30 s   0.7647 m/s²
full brake         67       74  12.46 s  1.30 s  -0.7647 m/s²
lower              74       85  13.76 s  2.05 s       1.483 m

Leftover sway, each way, if the cable isn't quite as measured
cable         length  ordinary   timed
10% shorter  3.885 m  102.7 cm  3.2 cm
5% shorter   4.101 m   92.2 cm  0.1 cm
as measured  4.317 m   79.3 cm  2.6 cm
5% longer    4.533 m   64.8 cm  4.1 cm
10% longer   4.749 m   49.2 cm  4.6 cm

The timed move hits nothing. The ordinary move hits nothing.
