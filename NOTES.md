# Notes

## Open questions
None.

## Rules that must always hold
1. The trolley never goes faster, or speeds up or brakes harder, than the limits I gave, whatever an
   attempt's file says.
2. Every command falls on a whole control tick, in an attempt too.
3. The pane is lifted before it crosses anything that its predicted swing could touch, even if the
   cable's length is slightly wrong. If that can't be done, or my `--lift` is too low for it, I get no
   plan, and I'm told why and what's in the way. An attempt shares that lift, but may hit anything.
4. Both planned moves start at rest at the pickup, and stop at rest exactly at my destination.
5. The timed pushes cancel the swing as nearly as whole ticks allow, and the sway that I'm shown is
   what a pendulum would do.
6. The plan and the picture show the same moves, and agree about the pulses' spacing and the reason
   for the lift. They give the lift that the moves really make, and say that the pulses are half a
   swing apart only when they are, within 2%.
7. When a lift is raised because the lowest clear one wasn't safe, I'm told what would have gone
   wrong, and that's true of a lift that's lower than the one that's made.
8. If I give `--lift`, every move makes exactly that lift, or I get no plan.
9. An attempt never changes the other two moves or their figures.
10. If the attempt would hit something on any listed cable, I'm told.
11. An attempt's card shows the lever as the drive gave it, and not as it was written.
12. The picture never replaces the file that `--attempt` names.
13. The same commands on the same cable are told the same first hit, whichever move gives them.

## Other rules

### The moves
- The pane starts on the tallest thing under its middle. It ends hanging `--clearance` above what's
  under its middle at the destination, so that its leftover sway can be seen. An edge that's exactly
  under its middle doesn't count, but a joint between two things does.
- The lever commands acceleration, and not speed. Three pulses get ¼, ½ and ¼ of a full push, and two
  get ½ each. A full push is the limit, or as much less as it takes to fit whole ticks.
- Pulses are spaced by the whole number of ticks that's nearest to half a swing. If that's off by
  more than 2% of half a swing, the plan gives both times, and the share of one full push's swing
  that's left: |cos(π × spacing ÷ a swing's time)| for two pulses, and its square for three, from
  unrounded figures on the measured cable.
- The hoist starts and stops at once.
- `--cable-error` is a share of the cable during the traverse. A wrong cable changes the swing but
  not the pane's heights, which count from where the pane stood.
- Five cables are always shown: as measured, and off by all and half of `--cable-error`, each way.
  The worst shorter and longer ones are each shown if they leave the timed pane over a millimeter
  more sway than all of the five.
- Leftover sway is how far the middle of the pane goes each way, once it has been lowered.
- The ordinary move may hit what's beside either end, even before the trolley stops, and that's shown
  and not refused. Only its first hit, on the measured cable, is reported, even if that's a graze.

### The lift that's picked
- The lift is raised until the traverse is clear. Whatever the swing comes near is "on the way", even
  a post behind the pickup, and a lift over it needs no other reason.
- If that gives no safe plan, each higher twentieth of what the hoist can wind in is tried, and the
  first safe one is taken. If none is, the refusal is about the low lift.
- If a twentieth above the refused lift is taken, the plan says that it's higher than the way needs,
  and gives the low lift's refusal without its advice. But if the low lift was only too high for the
  cable, the lift is said to clear the way.
- The twentieth that's taken may be below the lift that was refused. The plan then names what a lower
  lift's swing came too near, and this one passes beside. If there's no such thing, the lift is said
  to clear the way.

### A lift that's asked for
- It may leave exactly `--shortest-cable`. One that would leave less is refused for that, whatever
  else is wrong with the job.
- It's too low unless the lowest dip of a corner, anywhere in either move's traverse, is
  `--clearance` above the floor and all that's on the way. Over a bare floor, a lift of just
  `--clearance` is too low.
- It's never called too low if even a still pane would be lowered within `--clearance` of something
  that's taller than where it lands. The refusal names the tallest such thing instead, and advises
  "Leave more room, or lower --clearance".
- The plan and the first caption under each crane say that it was asked for. They never say that it's
  higher than the way needs.

### Refusals
- A job is refused if:
  - the destination is the pickup, or the pane would start inside an obstacle
  - the lift would leave less than `--shortest-cable`
  - the timed pane would come within `--clearance` of something that it can't be lifted over or is
    lowered beside, or would knock a corner as it's lowered
  - a tick is longer than a quarter of a swing
  - either move would slacken the cable or swing the pane up to the rail
  - the animation would last more than an hour
- If the tick, a wild swing or the hour's limit rules out a lift over something that only the swing
  came near, the refusal names that thing instead. So it does if the lift was over something that
  even a still pane would be lowered too near to.
- Lengths, places and motor limits have up to three decimals, and go up to 1000. A length is at least
  0.01 m.

### An attempt
- Its pulses may come in any order. Blank lines and those that start with `#` are skipped, but count
  in a line's number. Spaces around words don't matter. A percent is a whole number from 1 to 100. A
  time is from 0 to 3600 s, in plain digits with up to three decimals, and no sign or exponent. `at`
  and `for` are each rounded to the nearest tick, halves up.
- Every tick in which the drive gives less than the pulses add up to counts as held back, even a
  brake after the trolley has stopped for good.
- As soon as the trolley has stopped for good, the pane is lowered as far as the other moves' is,
  whatever is under it.
- Its table has a row for each stretch of steady, nonzero acceleration that the trolley really gets.
  "Swing after" is how far the pane's middle would go on swaying each way, on the measured cable, if
  no command followed. If that swing would pass the horizontal, it's the distance from the trolley to
  the pane's middle.
- The last line gives its first hit on the measured cable, or else on the first listed cable that
  has one.
- The distance that it travels is rounded to the nearest millimeter, halves up, and then compared with
  the destination.
- Its file is wrong if it has too few or too many pulses, a bad line, or a pulse that rounds to no
  ticks. The last two name the line. The file is read before the job is planned.
- An `-o` names that file if it leads there by any spelling or link. That's told before anything in
  the file is. A `-` for either is never the same file. If the system can't say whether they're one
  file, the picture counts as one that can't be saved.
- It can't be shown if it never moves, is still moving after its last pulse, goes over 1000 m, would
  slacken a listed cable or swing up to the rail on one, or would take over an hour.

### The picture
- With `-o -`, the picture goes to standard output and the plan to standard error.
- The animation runs in real time and repeats. A viewer that can't animate shows the widest leftover
  sway of the ordinary move or the attempt, once all the moves have ended.
- Each pane is drawn on the measured cable, so only a hit on that one cracks it. It then swings on as
  if nothing were there.
- If the lift is higher than the way needs, the first caption under each crane says that it's because
  of the swing.
- If the timed pulses aren't half a swing apart, their captions don't say that the swings cancel. The
  one for coasting, if the move coasts, gives the share of the swing that's left.
- If the timed move's first brake starts before its last push ends, its caption between those times
  is "The move is short, so the brakes start before the pushes are done." The brakes' caption follows.
- All the cards share one clock and their scales, which grow to take in an attempt. Its captions give
  the swing before and after each row of its table, and end with the plan's last line.
