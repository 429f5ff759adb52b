# Reviews

## 2027-01-08, at 9be22a7

One bug was found.

### What was tried
- 3,000 random yards, with and without `--lift` and an attempt. A new, separate model replayed the
  2,243 that got a plan, on each listed cable. It agreed about the leftover sway, whether there's a
  hit, and when. No timed pane hit anything, and every picture was well-formed XML.
- 6,000 more jobs, to compare the lift that's picked, and its reason, with what `--lift` gives.
- 2,500 jobs from across the options' whole ranges. None panicked or gave a NaN. Three, on 1 ms
  ticks, were stopped after 25 s. test/largest.sh took 38 s.
- The edges of `--lift`, odd obstacle names, odd attempt files, links, pipes, outputs that can't be
  written, the program piped into itself, and the first frame of two pictures in Chromium.

### Bug: what's said of "the lowest lift" can be about a much higher one

    tmp/main --cable 10 --pane 3x1 --to 6 --pulses 2 --tick 1000 \
      --obstacle 7.75,9,9,wall -o tmp/a.svg

It lifts 1.425 m, and prints:

    There it hangs on 8.575 m of cable, and a swing takes 6.07 s.
    …
    The lift is higher than the way needs. With the lowest lift, a swing takes 2.76 s, and pulses can't be timed against it unless --tick is at most a quarter of that.

That tells an apprentice that a longer cable swings over twice as fast. At the lowest lift, 0.294 m,
a swing takes 6.44 s. It takes 2.76 s at `--lift 9.3`, far above the lift that was taken.

**The right answer** is "With the lowest lift, the pane or its swing would come within 0.2 m of the
wall at 7.75 m", by rule 7 in NOTES.md. `--lift`, tried every 5 mm from 0.295 to 1.06, is refused for
the wall and never for the tick. With the wall 11 m high, the job gets the same lift and that reason.

It also happens with other reasons, and in refusals:
- `--cable 6 --pane 2x1.5 --to 8 --speed 2 --acceleration 2 --pulses 2 --tick 500 --obstacle
  9.4,11,5,wall` lifts 0.55 m, and says "With the lowest lift, the pane would swing up to the rail or
  slacken its cable." No `--lift` from 0.2 to 0.55, by millimeters, is refused for that. Those from
  0.275 to 0.45 are refused for the wall, so the plan should name the wall.
- `--cable 6 --pane 2x1.5 --to 10 --pulses 2 --tick 1000 --obstacle 11.21,12,5,wall` is refused with
  "a swing takes 2.72 s, and pulses can't be timed against it…", and no word of the wall. NOTES.md
  says that the refusal is about the low lift. There a swing takes 5.14 s, and the job gets a plan
  once the wall is gone. It should name the wall, as it does if that's 7 m high.

### For the owner to decide
The rules allow these, or README.md or NOTES.md names the gap, but each could hurt a user.

1. **Should `-o` refuse the attempt's own file?** `--attempt mine.txt -o mine.txt` replaces the
   apprentice's timings with the picture, with no warning.
2. **Should an attempt be tried on more cables?** Take `--cable 6 --pane 2x1.5 --to 90 --lift 3
   --obstacle 92.2,93,7,wall`, with `push 100% at 0 for 2` and `brake 100% at 90 for 2`. The attempt
   "hits nothing", on cables from 10% shorter to 10% longer. In the model, one that's 3% longer
   takes it 19 cm into the wall.
3. **Should the lowered pane's corners keep a margin?** They have none, so a cable that isn't tried
   can do more than use up clearance. `--cable 6 --pane 3x2 --to 80 --pulses 2 --hoist-speed 3
   --cable-error 50 --lift 3 --clearance 0.06` says "The timed move hits nothing." In the model, a
   cable that's 43.5% shorter puts a corner 9 mm into the floor. A search of 300 such jobs found two
   hits, both at 50% error.
4. **Should a low lift be preferred to one over a wall past the destination?** `--cable 12 --pane
   2x1.5 --to 20 --pulses 2 --obstacle 21.3,23,10,wall` lifts 10.242 m over a bare floor, "to clear
   all that's on the way". `--lift 1.5` is safe, and with the wall 12 m high it picks 1.15 m.
5. **Should a refusal suggest `--lift`?** `--cable 6 --pane 2x1.5 --to 8 --pulses 2 --tick 500
   --obstacle 9.231,11,7,wall` is refused with "Leave more room, or lower --clearance". But `--lift
   3`, which is between two of the twentieths that are tried, gets a plan.
6. **Should an obstacle's name be allowed commas?** With a decimal comma, `--obstacle 3,6,2,5,van`
   is read as 2 m high and named "5,van". The pane is carried at 2.3 m, with no warning.
7. **Should the ordinary move's hits be found as finely as an attempt's?** Take `--cable 6 --pane
   2x1.5 --to 10 --acceleration 1 --lift 3 --obstacle 11.9,16,0.382,curb`. The ordinary move "hits
   nothing". An attempt with the same commands, `push 100% at 0 for 1` and `brake 100% at 10 for 1`,
   "hits the curb". The graze is 0.9 mm deep.
