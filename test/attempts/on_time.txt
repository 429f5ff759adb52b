--cable 6 --pane 2x1.5 --to 10 --obstacle 3,6,2.5,van --obstacle 11.6,12,7,wall
# Half speed, wait half a swing, full speed.
push 100% at 0 for 0.62
push 100% at 2.02 for 0.62

brake 100% at 10 for 0.62
brake 100% at 12.02 for 0.62
---
Both moves take the trolley from 0 m to 10 m, with the pane 2.813 m above the floor.
There it hangs on 3.187 m of cable, and a swing takes 4.05 s.
So the pulses start half a swing apart, which is 101 ticks of 20 ms.
Any pulses that overlap add up.

Timed move: 22.56 s, at up to 1.000 m/s
command  from tick  to tick       at     for        amount
lift             0      188   0.00 s  3.76 s       2.813 m
¼ push         188      251   3.76 s  1.26 s   0.1984 m/s²
½ push         289      352   5.78 s  1.26 s   0.3968 m/s²
¼ push         390      453   7.80 s  1.26 s   0.1984 m/s²
¼ brake        688      751  13.76 s  1.26 s  -0.1984 m/s²
½ brake        789      852  15.78 s  1.26 s  -0.3968 m/s²
¼ brake        890      953  17.80 s  1.26 s  -0.1984 m/s²
lower          953     1128  19.06 s  3.50 s       2.613 m

Ordinary move: 18.52 s, at up to 1.000 m/s
command     from tick  to tick       at     for        amount
lift                0      188   0.00 s  3.76 s       2.813 m
full push         188      251   3.76 s  1.26 s   0.7937 m/s²
full brake        688      751  13.76 s  1.26 s  -0.7937 m/s²
lower             751      926  15.02 s  3.50 s       2.613 m

Attempt: 19.90 s, at up to 0.992 m/s
command  from tick  to tick       at     for        amount  swing after
lift             0      188   0.00 s  3.76 s       2.813 m       0.0 cm
push           188      219   3.76 s  0.62 s   0.8000 m/s²      29.7 cm
push           289      320   5.78 s  0.62 s   0.8000 m/s²       0.2 cm
brake          688      719  13.76 s  0.62 s  -0.8000 m/s²      29.7 cm
brake          789      820  15.78 s  0.62 s  -0.8000 m/s²       0.4 cm
lower          820      995  16.40 s  3.50 s       2.613 m       0.4 cm

Leftover sway, each way, if the cable isn't quite as measured
cable         length  ordinary   timed  attempt
10% shorter  2.868 m  117.0 cm  0.4 cm   7.0 cm
5% shorter   3.028 m  125.2 cm  0.1 cm   3.3 cm
as measured  3.187 m  129.0 cm  0.0 cm   0.4 cm
5% longer    3.346 m  128.6 cm  0.1 cm   4.2 cm
10% longer   3.506 m  124.7 cm  0.4 cm   7.9 cm

The timed move hits nothing. The ordinary move hits the wall at 11.6 m after 14.79 s.
The attempt stops 0.08 m short of the destination, and hits nothing.
