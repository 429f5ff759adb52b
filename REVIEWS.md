# Reviews

Both bugs below have since been fixed, and so have questions 1, 6, 7 and 9. The owner has decided
that what the other questions ask about stays as it is.

## 2027-01-08, at 9be22a7

One bug was found.

### What was tried
- 3,000 random yards, with and without `--lift` and an attempt. A new, separate model replayed the
  2,243 that got a plan, on each listed cable. It agreed about the leftover sway, whether there's a
  hit, and when. No timed pane hit anything, and every picture was well-formed XML.
- 6,000 more jobs, to compare the lift that's picked, and its reason, with what `--lift` gives.
- 2,500 jobs from across the options' whole ranges. None panicked or gave a NaN. Three, on 1 ms
  ticks, were stopped after 25 s. test/largest.sh took 38 s.
- The edges of `--lift`, odd obstacle names, odd attempt files, links, pipes, outputs that can't be
  written, the program piped into itself, and the first frame of two pictures in Chromium.

### Bug: what's said of "the lowest lift" can be about a much higher one

    tmp/main --cable 10 --pane 3x1 --to 6 --pulses 2 --tick 1000 \
      --obstacle 7.75,9,9,wall -o tmp/a.svg

It lifts 1.425 m, and prints:

    There it hangs on 8.575 m of cable, and a swing takes 6.07 s.
    …
    The lift is higher than the way needs. With the lowest lift, a swing takes 2.76 s, and pulses can't be timed against it unless --tick is at most a quarter of that.

That tells an apprentice that a longer cable swings over twice as fast. At the lowest lift, 0.294 m,
a swing takes 6.44 s. It takes 2.76 s at `--lift 9.3`, far above the lift that was taken.

**The right answer** is "With the lowest lift, the pane or its swing would come within 0.2 m of the
wall at 7.75 m", by rule 7 in NOTES.md. `--lift`, tried every 5 mm from 0.295 to 1.06, is refused for
the wall and never for the tick. With the wall 11 m high, the job gets the same lift and that reason.

It also happens with other reasons, and in refusals:
- `--cable 6 --pane 2x1.5 --to 8 --speed 2 --acceleration 2 --pulses 2 --tick 500 --obstacle
  9.4,11,5,wall` lifts 0.55 m, and says "With the lowest lift, the pane would swing up to the rail or
  slacken its cable." No `--lift` from 0.2 to 0.55, by millimeters, is refused for that. Those from
  0.275 to 0.45 are refused for the wall, so the plan should name the wall.
- `--cable 6 --pane 2x1.5 --to 10 --pulses 2 --tick 1000 --obstacle 11.21,12,5,wall` is refused with
  "a swing takes 2.72 s, and pulses can't be timed against it…", and no word of the wall. NOTES.md
  says that the refusal is about the low lift. There a swing takes 5.14 s, and the job gets a plan
  once the wall is gone. It should name the wall, as it does if that's 7 m high.

### For the owner to decide
The rules allow these, or README.md or NOTES.md names the gap, but each could hurt a user.

1. **Should `-o` refuse the attempt's own file?** `--attempt mine.txt -o mine.txt` replaces the
   apprentice's timings with the picture, with no warning.
2. **Should an attempt be tried on more cables?** Take `--cable 6 --pane 2x1.5 --to 90 --lift 3
   --obstacle 92.2,93,7,wall`, with `push 100% at 0 for 2` and `brake 100% at 90 for 2`. The attempt
   "hits nothing", on cables from 10% shorter to 10% longer. In the model, one that's 3% longer
   takes it 19 cm into the wall.
3. **Should the lowered pane's corners keep a margin?** They have none, so a cable that isn't tried
   can do more than use up clearance. `--cable 6 --pane 3x2 --to 80 --pulses 2 --hoist-speed 3
   --cable-error 50 --lift 3 --clearance 0.06` says "The timed move hits nothing." In the model, a
   cable that's 43.5% shorter puts a corner 9 mm into the floor. A search of 300 such jobs found two
   hits, both at 50% error.
4. **Should a low lift be preferred to one over a wall past the destination?** `--cable 12 --pane
   2x1.5 --to 20 --pulses 2 --obstacle 21.3,23,10,wall` lifts 10.242 m over a bare floor, "to clear
   all that's on the way". `--lift 1.5` is safe, and with the wall 12 m high it picks 1.15 m.
5. **Should a refusal suggest `--lift`?** `--cable 6 --pane 2x1.5 --to 8 --pulses 2 --tick 500
   --obstacle 9.231,11,7,wall` is refused with "Leave more room, or lower --clearance". But `--lift
   3`, which is between two of the twentieths that are tried, gets a plan.
6. **Should an obstacle's name be allowed commas?** With a decimal comma, `--obstacle 3,6,2,5,van`
   is read as 2 m high and named "5,van". The pane is carried at 2.3 m, with no warning.
7. **Should the ordinary move's hits be found as finely as an attempt's?** Take `--cable 6 --pane
   2x1.5 --to 10 --acceleration 1 --lift 3 --obstacle 11.9,16,0.382,curb`. The ordinary move "hits
   nothing". An attempt with the same commands, `push 100% at 0 for 1` and `brake 100% at 10 for 1`,
   "hits the curb". The graze is 0.9 mm deep.

## 2027-01-08, a second review, at c9434d0

One more bug was found, and it's small. The code hasn't changed, so the one above is still open.

### What was tried
- 1,200 random attempts of up to 12 pulses, on odd ticks, of which 573 got a plan. A model in exact
  fractions agreed about their rows, the time held back and the stopping place, and a pendulum model
  about each push's and brake's "swing after". The 230 refusals for a trolley that never moves or
  never stops, or for a pulse of no ticks, were right.
- Those jobs, which have no `--lift`, print and draw byte for byte as they did before the ticket.
- 1,500 yards, each also mirrored, with its obstacles given twice in another order, and with each
  cut in two. No figure or kind of refusal changed. None of the 542 refused yards got a plan from a
  `--lift`, tried every 5 cm.
- 1,948 plans at 10% error, each replayed on 201 cables. None swayed over 2.5 mm more than the worst
  that's listed. While a caption said "The swings have canceled", the pane swayed under 2 cm.
- Five pictures in Chromium, each stopped partway through, and repeated or mistyped options.
- slow/largest_attempt.sh passed in 69 s. The slowest job found was a refusal, which took 86 s on a
  busy machine: `--cable 6 --pane 2x1.5 --to 990 --speed 0.28 --tick 1 --obstacle 990.5,993,1,van`.

### Bug: the ordinary move's first hit can be missed, and told a swing late

    printf 'push 100%% at 0 for 1\nbrake 100%% at 12 for 1\n' |
      tmp/main --cable 6 --pane 2x1.5 --to 12 --acceleration 1 --lift 4 \
        --obstacle 13.35,17,3.2,van --attempt - -o tmp/a.svg

The attempt has the ordinary move's commands, tick for tick. But the plan ends:

    The timed move hits nothing. The ordinary move hits the van at 13.35 m after 22.13 s.
    The attempt stops at the destination, and hits the van at 13.35 m after 19.55 s.

Between those times, the picture shows two panes that move alike, one whole and one cracked.

**The right answer** is 19.55 s for both. NOTES.md says that the ordinary move's first hit is
reported, and README.md only excuses "a graze of less than about a millimeter". In a separate model
with steps of 0.5 ms, the pane strikes the van's corner at 19.541 s, and goes 5.7 mm into it. So this
goes beyond question 7 above, whose graze README.md allows.

The deepest miss found was 10.6 mm. `--cable 6 --pane 2x1.5 --to 12 --speed 2 --acceleration 1
--hoist-speed 2 --lift 3 --obstacle 13.34,17,0.78,crate` says 13.53 s, and should say 10.65 s.

It's rare: 3 of 2,500 jobs with a van just past the destination had a late time. Where the ordinary
move was said to hit nothing at all, the deepest graze found was 1.3 mm.

### For the owner to decide
These go on from the list above.

8. **Should a pane be able to stand on two bearers?** `--cable 6 --pane 2x1.5 --to 10 --obstacle
   9.2,9.4,0.1,bearer --obstacle 10.6,10.8,0.1,bearer` is refused with "Leave more room, or lower
   --clearance", since only what's under the pane's middle holds it. At the pickup, such a pair gets
   "the pane would start inside the bearer". Neither message suggests giving them as one obstacle.
9. **Should a short move have captions of its own?** In `--cable 12 --pane 2x1.5 --to 2`, the timed
   pushes and brakes take turns. "The brakes are timed in the same way…" is shown from 2.34 s to
   10.72 s, so it's the caption for two of the three pushes, while the lever is at "push".
10. **Should the scene follow the crane on a long move?** With `--cable 6 --pane 2x1.5 --to 300
    --acceleration 1 --lift 3`, the pane is 4 pixels wide, and 95.6 cm of sway is 2 pixels. Only the
    charts show the swing.
11. **Should an attempt's row of one tick take over the caption?** Take `--cable 6 --pane 2x1.5 --to
    10`, with `push 100% at 0 for 2` and `brake 100% at 10 for 2`. The last tick before top speed is
    a row of its own. So for nearly 9 s, the caption is "Your push at 1.62 s takes the swing from
    72.5 cm to 73.0 cm each way", though the apprentice's one push started all 73 cm.

Two of the earlier questions have more to them:
- Question 4: an obstacle that's wholly inside another can change the lift. `--cable 3 --pane 4x1
  --to 6 --pulses 2 --obstacle 8.23,8.43,1.8` lifts 2.402 m, and 1.502 m once `--obstacle
  8.23,8.43,0.9` is added.
- Question 6: `--obstacle 3,6,1,van,7,8,3,hut` is read as one van, so the pane is carried at 1.28 m
  through the place of a hut that's 3 m high.
