--cable 12 --pane 2x1.5 --to 2 --lift 0.5 -o move.svg
Both moves take the trolley from 0 m to 2 m, with the pane 0.5 m above the floor.
There it hangs on 11.5 m of cable, and a swing takes 7.03 s.
So the pulses start half a swing apart, which is 176 ticks of 20 ms.
Any pulses that overlap add up.
The lift is the one that you asked for.

Timed move: 11.38 s, at up to 0.500 m/s
command  from tick  to tick       at     for        amount
lift             0       34   0.00 s  0.68 s         0.5 m
¼ push          34       97   0.68 s  1.26 s   0.1984 m/s²
¼ brake        134      197   2.68 s  1.26 s  -0.1984 m/s²
½ push         210      273   4.20 s  1.26 s   0.3968 m/s²
½ brake        310      373   6.20 s  1.26 s  -0.3968 m/s²
¼ push         386      449   7.72 s  1.26 s   0.1984 m/s²
¼ brake        486      549   9.72 s  1.26 s  -0.1984 m/s²
lower          549      569  10.98 s  0.40 s         0.3 m

Ordinary move: 4.34 s, at up to 1.000 m/s
command     from tick  to tick      at     for        amount
lift                0       34  0.00 s  0.68 s         0.5 m
full push          34       97  0.68 s  1.26 s   0.7937 m/s²
full brake        134      197  2.68 s  1.26 s  -0.7937 m/s²
lower             197      217  3.94 s  0.40 s         0.3 m

Leftover sway, each way, if the cable isn't quite as measured
cable          length  ordinary   timed
10% shorter  10.350 m  158.9 cm  1.0 cm
5% shorter   10.925 m  160.7 cm  0.2 cm
as measured  11.500 m  162.4 cm  0.0 cm
5% longer    12.075 m  163.9 cm  0.2 cm
10% longer   12.650 m  165.4 cm  0.8 cm

The timed move hits nothing. The ordinary move hits nothing.
