# Notes

## Open questions
- SPEC.md doesn't say how the yo-yo gets wound up again away from its old cloud. Here it can let
  go, and its spin then winds the loose string in, at a price.
- SPEC.md doesn't say what a miss costs. Here it costs time and all spin, and never the game: a
  gust, drawn on the screen, carries the yo-yo back to its last firm cloud.

## Rules that must always hold
1. **Nothing comes for free.** Height, speed and spin trade against one another, and only a fall or
   a marked gust adds to the motion.
2. **The string is always the same length,** counting what's wound and what's unwound.
3. **The yo-yo climbs only as far as its spin can pay for.**
4. **It hooks a new cloud only when it's wound up.**
5. **Every sky can be won before bedtime,** and no mistake leaves the yo-yo stuck.
6. **The landing tells the truth.** It comes only at the child's hand, before bedtime, and its time
   and tricks don't change afterward.
