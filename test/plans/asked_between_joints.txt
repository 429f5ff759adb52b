--cable 6 --pane 2x1.5 --to -9 --obstacle -2,0,1,truck --obstacle 0,2,1,trailer --obstacle -12,-9,2,dock --obstacle -9,-6,2,ramp --lift 2 -o move.svg
Both moves take the trolley from 0 m to -9 m, with the pane 3 m above the floor.
There it hangs on 4 m of cable, and a swing takes 4.42 s.
So the pulses start half a swing apart, which is 111 ticks of 20 ms.
Any pulses that overlap add up.
The lift is the one that you asked for.

Timed move: 18.46 s, at up to 1.000 m/s
command  from tick  to tick       at     for        amount
lift             0      134   0.00 s  2.68 s           2 m
¼ push         134      197   2.68 s  1.26 s  -0.1984 m/s²
½ push         245      308   4.90 s  1.26 s  -0.3968 m/s²
¼ push         356      419   7.12 s  1.26 s  -0.1984 m/s²
¼ brake        584      647  11.68 s  1.26 s   0.1984 m/s²
½ brake        695      758  13.90 s  1.26 s   0.3968 m/s²
¼ brake        806      869  16.12 s  1.26 s   0.1984 m/s²
lower          869      923  17.38 s  1.08 s         0.8 m

Ordinary move: 14.02 s, at up to 1.000 m/s
command     from tick  to tick       at     for        amount
lift                0      134   0.00 s  2.68 s           2 m
full push         134      197   2.68 s  1.26 s  -0.7937 m/s²
full brake        584      647  11.68 s  1.26 s   0.7937 m/s²
lower             647      701  12.94 s  1.08 s         0.8 m

Leftover sway, each way, if the cable isn't quite as measured
cable         length  ordinary   timed
10% shorter  3.600 m   41.6 cm  0.2 cm
5% shorter   3.800 m   26.7 cm  0.0 cm
as measured  4.000 m   12.0 cm  0.0 cm
5% longer    4.200 m    2.5 cm  0.0 cm
10% longer   4.400 m   16.9 cm  0.0 cm

The timed move hits nothing. The ordinary move hits nothing.
