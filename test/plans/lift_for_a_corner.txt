--cable 6 --pane 2x1.5 --to 10 --pulses 2 --cable-error 30 --clearance 0.01 -o move.svg
Both moves take the trolley from 0 m to 10 m, with the pane 5.225 m above the floor.
There it hangs on 0.775 m of cable, and a swing takes 2.74 s.
So the pulses start half a swing apart, which is 69 ticks of 20 ms.
Any pulses that overlap add up.
The lift is higher than the way needs. With the lowest lift, the leftover sway would knock a corner of the pane as it's lowered.

Timed move: 26.58 s, at up to 1.000 m/s
command  from tick  to tick       at     for        amount
lift             0      349   0.00 s  6.98 s       5.225 m
½ push         349      412   6.98 s  1.26 s   0.3968 m/s²
½ push         418      481   8.36 s  1.26 s   0.3968 m/s²
½ brake        849      912  16.98 s  1.26 s  -0.3968 m/s²
½ brake        918      981  18.36 s  1.26 s  -0.3968 m/s²
lower          981     1329  19.62 s  6.96 s       5.215 m

Ordinary move: 25.20 s, at up to 1.000 m/s
command     from tick  to tick       at     for        amount
lift                0      349   0.00 s  6.98 s       5.225 m
full push         349      412   6.98 s  1.26 s   0.7937 m/s²
full brake        849      912  16.98 s  1.26 s  -0.7937 m/s²
lower             912     1260  18.24 s  6.96 s       5.215 m

Leftover sway, each way, if the cable isn't quite as measured
cable         length  ordinary   timed
30% shorter  0.542 m   32.2 cm  3.3 cm
15% shorter  0.659 m   47.4 cm  2.9 cm
as measured  0.775 m   63.4 cm  0.8 cm
15% longer   0.891 m   78.2 cm  2.0 cm
30% longer   1.008 m   87.1 cm  4.8 cm

The timed move hits nothing. The ordinary move hits the floor after 25.19 s.
