# Notes

## Rules that must always hold
They hold on every night, and from whichever cloud the yo-yo starts.

1. **Nothing comes for free.** Height, speed and spin trade against one another, and only a fall or
   a marked gust adds to the motion. It starts with no speed or spin.
2. **The string is always the same length,** counting what's wound and what's unwound.
3. **The yo-yo climbs only as far as its spin can pay for.** The rescuing gust is always drawn,
   and is the only thing that lifts the yo-yo without spin.
4. **It hooks a new cloud only when it's wound up.**
5. **Every night of every sky can be won** with no tumble or bump, and ten seconds to spare, taking
   a third of a second to react. That allows for pressing Space early, as "Get ready with Space…"
   invites. No mistake leaves the yo-yo stuck.
6. **The landing tells the truth.** It comes only at the child's hand, by bedtime, and its time
   and tricks don't change afterward. It reports exactly as many birds as hit the yo-yo.
7. **The player can always see the yo-yo,** and any gust that's rescuing it. On a screen of 60 by 16
   or larger, all of the yo-yo is on the screen in play, clear of the track down the right edge.
8. **The screen doesn't change the game.** The same keys at the same moments give the same flight,
   time and score at any size.
9. **A hint never offers a scoot or a landing that can't be had** by following it, leaving birds,
   dissolving clouds and bedtime out of account.
10. **At 60 by 16 or larger, no gauge misleads, no warning is left out and no words are cut off.** A
    gauge looks full only when it's full, and empty only when it's empty.
11. **A bird that has touched the yo-yo earns no Close Shave** for the rest of that descent. A touch
    is a bird coming as close as a hit takes, outside a rescue.
12. **A sky and a night always give the same layout,** or their records would mean nothing. Nights
    2 to 7 are dealt until a tryout wins by the hints, so a change to the physics, or to the keys
    that the hints give, can change a layout.
13. **Every record comes from a real landing** on that sky and night, all the way from the first
    cloud. A landing from below that isn't saved.
14. **No saved record is ever lost or made worse,** even if two games share the book or one is
    killed while saving. A file that can't be read as a book is never changed.
15. **Nothing in play has the color of the sky behind it,** in full color, 256 or 16, at any
    height and hour. That's the yo-yo, its string, the child's hand, a bird, a cloud, a rainbow and
    a gust's marks. The hand and face are plain to see, even against the sunset.

## Other rules
These are the ones that neither SPEC.md nor README.md gives. SPEC.md's ledge is a rainbow.

**The yo-yo**
- Spin has a limit, which is a full gauge. It runs down on a rainbow as it does at the string's end,
  but keeps while the yo-yo is wound up under a cloud. Winding in loose string takes a third of the
  spin that climbing it would.
- A scoot or a leap lets go of the cloud. The cloud that the yo-yo last left can't be hooked again,
  and nor can a dissolved one, until that forms again after a tumble.
- A throw stays out for about half a second, and can be made only in midair, off the cloud. A cloud
  turns yellow while a throw would hook it.
- A landing in the very last tick counts.

**Birds and tricks**
- A bird flies through the string, and through a yo-yo that's being rescued. Any other touch is a
  bump, unless the yo-yo is off its cloud with no spin. Each bird counts once in a descent, however
  often it hits.
- Any touch, even one that isn't a bump, takes away a Close Shave that's waiting to count, whichever
  bird earned it. Only a bump takes away other tricks. A yo-yo that's off its cloud with no spin
  earns no Close Shave.
- A Shooting Star is a hook made with the speed of a free fall of 11 rows or more, so a leap's last
  moment earns none.

**Layouts**
- Every night has the same 15 stages, with the child last. On night 1 the first seven come in the
  same order, to teach the game. Later nights have no fixed opening.
- A stage has one line of birds at most, and it crosses the yo-yo's way. A leap has none, and never
  follows another leap. The first cloud is never pink, and on nights 2 to 7 any other may be.

**Hints**
- A scoot is offered just when making it at once, and then following the hints at once, would hook
  a cloud that's farther on. Otherwise the hint says that there's too little spin. The offer can
  come back, since winding up first and scooting afterward sometimes works with less.
- In a fall from the last cloud, the hint says "Nearly home…" just when the yo-yo, left alone, would
  come to the hand. Otherwise it says that it will miss.
- While the yo-yo is on a cloud, the hint begins with a warning of each danger there: "It's
  dissolving!", "Mind the birds!", or for both, "Dissolving! Birds!"

**The book**
- A night is won if the book has a record for it. The book is read afresh for each b and each n, and
  at each landing to find the new bests, so these see another game's records. Looking at it creates
  and changes nothing. If it can't be read, a sky opens on night 1.
- A folder, a pipe or a device can't be read as a book. A missing folder is never made, whether it's
  the book's own, the one that a link to the book leads into, or the home folder. With no home
  folder named at all, the book's page says that the book can't be read. A save gives up if another
  game keeps the book to itself for five seconds.
- A landing that wasn't saved, in practice or otherwise, has no new bests, but Enter still starts
  the next night.

**Keys**
- `--night` chooses only the first night played. Enter, r, n and the page's digits start the clock
  at once. On the book's page, only 1 to 7, b and q do anything.
- The letter keys work in either case. Esc followed at once by another key may be read as Alt.
- The clock counts the game's own ticks, so a pause or a slow terminal costs no time.

**The screen**
- The sky has no walls. The view follows the yo-yo out past either side and back, sliding just
  enough to keep its middle about six columns from the edge. A wide screen may not slide at all.
- A bird flies in front of the yo-yo and its gust. The gust's outermost mark can sway behind the
  track, and a short screen cuts off its tail.
- The track and the bedtime card measure the whole sky, wherever the yo-yo started.
- Dusk falls by the night's own bedtime. In 16 colors the sky is plain blue, and dusk only brings
  out stars. There the words are light on black, the house is a black shape, and no scenery has any
  of the yo-yo's colors.
- Where the usual words or gauges wouldn't fit, shorter ones show. Instructions that wouldn't fit
  take two cards, of the keys and of the tricks, and each pause opens at the keys.
- On each card of the instructions, the warning that a landing won't be saved is under the title,
  and b is on the last line. In practice, the line that names the starting cloud takes the warning's
  place. After an ending, b is on the bottom line.
