--cable 12 --pane 3x2 --to -30 --speed 1.5 --acceleration 0.4 --tick 50 --obstacle -2,3,1.2,truck --obstacle -36,-26,6,roof --pulses 2
brake 100% at 20.025 for 3.5
push 60% at 0 for 3.475
push 70% at 2.824 for 2
push 50% at 28.5 for 1
brake 50% at 34.2 for 1.5
---
Both moves take the trolley from 0 m to -30 m, with the pane 6.331 m above the floor.
There it hangs on 6.869 m of cable, and a swing takes 5.68 s.
So the pulses start half a swing apart, which is 57 ticks of 50 ms.
Any pulses that overlap add up.

Timed move: 33.65 s, at up to 1.500 m/s
command  from tick  to tick       at     for        amount
lift             0      137   0.00 s  6.85 s       5.131 m
½ push         137      212   6.85 s  3.75 s  -0.2000 m/s²
½ push         194      269   9.70 s  3.75 s  -0.2000 m/s²
½ brake        537      612  26.85 s  3.75 s   0.2000 m/s²
½ brake        594      669  29.70 s  3.75 s   0.2000 m/s²
lower          669      673  33.45 s  0.20 s       0.131 m

Ordinary move: 30.80 s, at up to 1.500 m/s
command     from tick  to tick       at     for        amount
lift                0      137   0.00 s  6.85 s       5.131 m
full push         137      212   6.85 s  3.75 s  -0.4000 m/s²
full brake        537      612  26.85 s  3.75 s   0.4000 m/s²
lower             612      616  30.60 s  0.20 s       0.131 m

Attempt: 42.25 s, at up to 1.316 m/s
command  from tick  to tick       at     for        amount  swing after
lift             0      137   0.00 s  6.85 s       5.131 m       0.0 cm
push           137      193   6.85 s  2.80 s  -0.2400 m/s²      38.5 cm
push           193      207   9.65 s  0.70 s  -0.4000 m/s²      37.4 cm
push           207      233  10.35 s  1.30 s  -0.2800 m/s²      25.5 cm
brake          538      603  26.90 s  3.25 s   0.4000 m/s²      77.2 cm
brake          603      604  30.15 s  0.05 s   0.3200 m/s²      77.3 cm
push           707      727  35.35 s  1.00 s  -0.2000 m/s²      77.9 cm
brake          821      841  41.05 s  1.00 s   0.2000 m/s²      76.9 cm
lower          841      845  42.05 s  0.20 s       0.131 m      77.6 cm
The drive held the lever back for 1.45 s in all.

Leftover sway, each way, if the cable isn't quite as measured
cable         length  ordinary   timed  attempt
10% shorter  6.182 m   81.1 cm  6.4 cm  70.4 cm
5% shorter   6.526 m   99.5 cm  4.1 cm  75.1 cm
as measured  6.869 m  112.5 cm  0.7 cm  77.6 cm
5% longer    7.212 m  119.5 cm  3.0 cm  76.3 cm
10% longer   7.556 m  120.0 cm  6.6 cm  70.9 cm

The timed move hits nothing. The ordinary move hits nothing.
The attempt stops 3.643 m short of the destination, and hits nothing.
