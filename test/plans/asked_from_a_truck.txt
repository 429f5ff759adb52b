--cable 12 --pane 3x2 --to -30 --speed 1.5 --acceleration 0.4 --tick 50 --obstacle -2,3,1.2,truck --obstacle -36,-26,6,roof --pulses 2 --lift 7 -o move.svg
Both moves take the trolley from 0 m to -30 m, with the pane 8.2 m above the floor.
There it hangs on 5 m of cable, and a swing takes 4.99 s.
So the pulses start half a swing apart, which is 50 ticks of 50 ms.
Any pulses that overlap add up.
The lift is the one that you asked for.

Timed move: 38.30 s, at up to 1.500 m/s
command  from tick  to tick       at     for        amount
lift             0      187   0.00 s  9.35 s           7 m
½ push         187      262   9.35 s  3.75 s  -0.2000 m/s²
½ push         237      312  11.85 s  3.75 s  -0.2000 m/s²
½ brake        587      662  29.35 s  3.75 s   0.2000 m/s²
½ brake        637      712  31.85 s  3.75 s   0.2000 m/s²
lower          712      766  35.60 s  2.70 s           2 m

Ordinary move: 35.80 s, at up to 1.500 m/s
command     from tick  to tick       at     for        amount
lift                0      187   0.00 s  9.35 s           7 m
full push         187      262   9.35 s  3.75 s  -0.4000 m/s²
full brake        587      662  29.35 s  3.75 s   0.4000 m/s²
lower             662      716  33.10 s  2.70 s           2 m

Leftover sway, each way, if the cable isn't quite as measured
cable         length  ordinary   timed
10% shorter  4.500 m   32.5 cm  2.2 cm
5% shorter   4.750 m   19.1 cm  0.7 cm
as measured  5.000 m    2.2 cm  0.0 cm
5% longer    5.250 m   17.0 cm  0.4 cm
10% longer   5.500 m   37.1 cm  2.0 cm

The timed move hits nothing. The ordinary move hits nothing.
