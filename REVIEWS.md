# Reviews

## 2027-01-09, at 41c360f
**No bug found.**

What was tried:
- **The built program, on a terminal.** Bad options, the ticket's first, third and sixth cases, a
  practice landing and Enter after it, the last sky's number and n after it, a held key, and resizing
  in play between 1 by 1 and 300 by 90.
- **The book, with real landings.** Two games at once, and one suspended while saving. A book of
  210,000 records, one cut short or replaced during a game, one behind a link, a dangling link or a
  loop of links, a pipe, a device, and a missing or oddly named home folder. No saved record was
  lost, and each landing that wasn't saved said so.
- **120,000 careless games** in 30,000 skies, over all nights and starting clouds. None panicked.
  Of 1.6 million offers on the string, of a scoot, leap, drop or landing, each could be had by
  following the hints at once, leaving out birds, pink clouds and bedtime.
- **Whether it can be won.** The test pilot, taking a third of a second to react and throwing early,
  played night 1 of 100,000 skies, and a later night of 20,000 from every firm cloud. It always
  landed cleanly, with at least 14 seconds to spare.

For the owner to decide. NOTES.md allows both:
1. **A landing that can't be saved is gone for good, and nothing warns of it beforehand.** With
   `--book nodir/book`, the instructions look as usual and b shows an ordinary empty book. Only the
   report, after the whole descent, says "This landing wasn't saved", and not why. A book that's
   cut short also goes unmentioned until b or a landing. And if another game is suspended while it
   saves, the landing is dropped after five seconds, with no way to try the save again. Should the
   instructions warn, and the report offer another try?
2. **Does rule 5's third of a second apply to Space?** Nights 2 to 7 are tried out from the top with
   that delay on every key, but night 1 and practice are tested only with early throws. Given the
   stricter tryout and a search of longer waits, no clean win was found for night 1 of 6 skies in
   3,000 (82, 744, 759, 822, 2238 and 2343), nor for 148 of 30,000 starts at any cloud, such as
   `--sky 48 --night 7 --cloud 2`. The search wasn't exhaustive, and README.md allows an early
   throw, so this isn't counted as a bug.

## 2027-01-09, a second look, at c0649e8
**No bug found.** The two questions above are still open.

What was tried, where the first review didn't look:
- **The tricks.** In 112,000 careless games in 28,000 skies, over all nights and starting clouds, an
  onlooker kept its own tally of every trick but Close Shave, and agreed at each hook and landing.
  Six times the yo-yo skipped a cloud, and the tricks were still right. In the same games, no hint
  promised a gust in calm air or wrongly said that there was too little spin to wind up, and no
  night took more than 21 ms to lay out.
- **Other terminals.** 256 colors, 16 and none, with the first two also at dusk, and arrows in their
  other encoding. The clock kept time at 480 by 135.
- **Interruptions.** Ctrl-Z and `fg`, a stop signal, Ctrl-S, a paste, and 10,000 random keys. Piping
  the game into itself is refused. The ticket's second, fourth and fifth cases are right.
- **More books, with real landings.** A private one with a hard link, one with a 254-byte name, one
  reformatted by an editor, and one whose folder was replaced in play all took the landing. So did
  one whose terminal closed as the report appeared. One that holds its contents twice, one with two
  lists of bests, and one at a limit on file size were left unchanged, and the report said so.

For the owner to decide:
1. **Should the game be readable in 16 colors?** That's what it uses with `TERM=xterm`, `screen` or
   `linux` and no `COLORTERM`. The instructions, the hints and the clock are then bright blue on
   blue. Near the ground the sky turns the yo-yo's own reds, so with `--sky 3 --cloud 15` and
   `0.2↓ 2.2↓`, little but its yellow stripe shows as it comes to the hand. That strains rule 7, but
   README.md says that full color is best, so it isn't counted as a bug. 256 colors are fine.
2. **Should a pink cloud's warning show when there are birds too?** "Mind the birds!" takes the place
   of "It's dissolving!", and on night 7, 12 of the 15 stages have birds. With
   `--sky 1 --night 2 --cloud 2` and `0.0↓ 1.8↓ 3.0_`, the yo-yo hooks pink cloud 3, which is gone
   three seconds later with no word of it. The cloud does visibly thin out, and no rule promises
   the warning.
