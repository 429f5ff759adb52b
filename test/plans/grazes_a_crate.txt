--cable 6 --pane 2x1.5 --to 12 --speed 2 --acceleration 1 --hoist-speed 2 --obstacle '13.34,17,0.78,crate 2' --lift 3 -o move.svg
Both moves take the trolley from 0 m to 12 m, with the pane 3 m above the floor.
There it hangs on 3 m of cable, and a swing takes 3.96 s.
So the pulses start half a swing apart, which is 99 ticks of 20 ms.
Any pulses that overlap add up.
The lift is the one that you asked for.

Timed move: 14.86 s, at up to 2.000 m/s
command  from tick  to tick       at     for        amount
lift             0       75   0.00 s  1.50 s           3 m
¼ push          75      175   1.50 s  2.00 s   0.2500 m/s²
½ push         174      274   3.48 s  2.00 s   0.5000 m/s²
¼ push         273      373   5.46 s  2.00 s   0.2500 m/s²
¼ brake        375      475   7.50 s  2.00 s  -0.2500 m/s²
½ brake        474      574   9.48 s  2.00 s  -0.5000 m/s²
¼ brake        573      673  11.46 s  2.00 s  -0.2500 m/s²
lower          673      743  13.46 s  1.40 s         2.8 m

Ordinary move: 10.90 s, at up to 2.000 m/s
command     from tick  to tick      at     for        amount
lift                0       75  0.00 s  1.50 s           3 m
full push          75      175  1.50 s  2.00 s   1.0000 m/s²
full brake        375      475  7.50 s  2.00 s  -1.0000 m/s²
lower             475      545  9.50 s  1.40 s         2.8 m

Leftover sway, each way, if the cable isn't quite as measured
cable         length  ordinary   timed
10% shorter  2.700 m  138.3 cm  0.5 cm
5% shorter   2.850 m  154.8 cm  0.1 cm
as measured  3.000 m  171.1 cm  0.1 cm
5% longer    3.150 m  186.3 cm  0.1 cm
10% longer   3.300 m  199.6 cm  0.5 cm

The timed move hits nothing. The ordinary move hits the crate 2 at 13.34 m after 10.65 s.
