# Notes

## Open questions
- **Is something that only the swing comes near "on the way"?** It's taken to be, if the pane can be
  lifted over it. `--cable 6 --pane 2x1.5 --to 10 --obstacle -2,-1.2,4,post` lifts over 4 m for a
  post behind the pickup. That's the lowest clear lift and nothing was refused, so the plan gives no
  reason, and the caption says "to clear all that's on the way".

## Rules that must always hold
1. The trolley never goes faster, or speeds up or brakes harder, than the limits I gave.
2. Every command falls on a whole control tick.
3. The pane is lifted before it crosses anything that its predicted swing could touch, even if the
   cable's length is slightly wrong. If that can't be done, I'm told why, and get no plan.
4. Both moves start at rest at the pickup, and stop at rest exactly at my destination.
5. The timed pushes cancel the swing as nearly as whole ticks allow, and the sway that I'm shown is
   what a pendulum would do.
6. I'm told that the pulses are half a swing apart only when they are, within 2%.
7. When a lift is raised because the lowest clear one wasn't safe, I'm told what would have gone
   wrong.
8. The picture shows the same moves as the printed plan, and never disagrees with it about the
   pulses' spacing or the reason for the lift.

## Other rules
- The pane starts on the tallest thing under its middle. It ends hanging `--clearance` above what's
  under its middle at the destination, so that its leftover sway can be seen. An edge that's exactly
  under its middle doesn't count, but a joint between two things does.
- A destination gets one lift, one traverse and one lowering.
- The lever commands acceleration, and not speed. Three pulses get ¼, ½ and ¼ of a full push, and two
  get ½ each. A full push is the limit, or as much less as it takes to fit whole ticks.
- Pulses are spaced by the whole number of ticks that's nearest to half a swing. If that's off by
  more than 2% of half a swing, the job isn't refused. The plan gives both times, and the share of
  one full push's swing that's left: |cos(π × spacing ÷ a swing's time)| for two pulses, and its
  square for three, from unrounded figures on the measured cable. The timed move's captions then
  don't say that the swings cancel, and the one for coasting, if it coasts, gives that share.
- The hoist starts and stops at once, and only runs while the trolley is still.
- `--cable-error` is a share of the cable during the traverse. A wrong cable changes the swing but
  not the pane's heights, which count from where the pane stood.
- Five cables are always shown: as measured, and off by all and half of `--cable-error`, each way.
  The shorter and the longer one that should leave the timed pane the most sway are tried too. Each
  is shown if it leaves over a millimeter more than all of the five. Theory picks those two, and no
  margin is added for the cables that aren't tried.
- Leftover sway is how far the middle of the pane goes each way, once it has been lowered.
- The ordinary move shares the timed one's lift, and passes over all that's on the way. It may hit
  what's beside either end, even before the trolley stops, and that's shown and not refused.
- An ordinary pane that hits something is drawn cracked, and swings on as if nothing were there.
  Only its first hit, on the measured cable, is reported.
- A job is refused, and no file is written, if:
  - the destination is the pickup, or the pane would start inside an obstacle
  - the lift would leave less than `--shortest-cable`
  - the timed pane would come within `--clearance` of something that it can't be lifted over or is
    lowered beside, or would knock a corner as it's lowered
  - a tick is longer than a quarter of a swing
  - either move would slacken the cable or swing the pane up to the rail
  - the animation would last more than an hour
- The lift is raised until the traverse is clear. If that gives no safe plan, each higher twentieth
  of what the hoist can wind in is tried, and the first safe one is taken. If none is, the refusal
  is about the low lift, and a height between the twentieths might still have been safe.
- If a higher lift is taken in that way, the plan says that it's higher than the way needs, and
  gives the low lift's refusal without its advice. The first caption under each crane says that it's
  because of the swing. But if the low lift was only too high for the cable, the lift is said to
  clear the way.
- Lengths, places and motor limits have up to three decimals, and go up to 1000. A length is at least
  0.01 m.
- With `-o -`, the picture goes to standard output and the plan to standard error.
- The animation runs in real time and repeats. A viewer that can't animate shows the widest leftover
  sway.
