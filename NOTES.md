# Notes

## Open questions
- **Does "lifted before crossing anything" bind the ordinary move too?** Both moves get the same
  lift, which takes both over everything on the way. But no lift can stop the ordinary move's
  leftover sway from hitting something beside the destination. That's the lesson, so it's shown and
  reported, and not refused.
- **Should a plan ever have several lifts and traverses?** It has one lift, one traverse and one
  lowering. Obstacles stand on the floor, so stopping to hoist between them would only be slower.

## Rules that must always hold
1. The trolley never goes faster, or speeds up or brakes harder, than the limits I gave.
2. Every command falls on a whole control tick.
3. The pane is lifted before it crosses anything that its predicted swing could touch, even if the
   cable's length is slightly wrong. If that can't be done, I'm told why, and get no plan.
4. Both moves start at rest at the pickup, and stop at rest exactly at my destination.
5. The timed pushes really cancel the swing, and the sway that I'm shown is what a pendulum would do.
6. The picture shows the same moves as the printed plan.
