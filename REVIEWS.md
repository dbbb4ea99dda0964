# Reviews

## 2027-01-09, at 41c360f
**No bug found.**

What was tried:
- **The built program, on a terminal.** Bad options, the ticket's first, third and sixth cases, a
  practice landing and Enter after it, the last sky's number and n after it, a held key, and resizing
  in play between 1 by 1 and 300 by 90.
- **The book, with real landings.** Two games at once, and one suspended while saving. A book of
  210,000 records, one cut short or replaced during a game, one behind a link, a dangling link or a
  loop of links, a pipe, a device, and a missing or oddly named home folder. No saved record was
  lost, and each landing that wasn't saved said so.
- **120,000 careless games** in 30,000 skies, over all nights and starting clouds. None panicked.
  Of 1.6 million offers on the string, of a scoot, leap, drop or landing, each could be had by
  following the hints at once, leaving out birds, pink clouds and bedtime.
- **Whether it can be won.** The test pilot, taking a third of a second to react and throwing early,
  played night 1 of 100,000 skies, and a later night of 20,000 from every firm cloud. It always
  landed cleanly, with at least 14 seconds to spare.

For the owner to decide. NOTES.md allows both:
1. **A landing that can't be saved is gone for good, and nothing warns of it beforehand.** With
   `--book nodir/book`, the instructions look as usual and b shows an ordinary empty book. Only the
   report, after the whole descent, says "This landing wasn't saved", and not why. A book that's
   cut short also goes unmentioned until b or a landing. And if another game is suspended while it
   saves, the landing is dropped after five seconds, with no way to try the save again. Should the
   instructions warn, and the report offer another try?
2. **Does rule 5's third of a second apply to Space?** Nights 2 to 7 are tried out from the top with
   that delay on every key, but night 1 and practice are tested only with early throws. Given the
   stricter tryout and a search of longer waits, no clean win was found for night 1 of 6 skies in
   3,000 (82, 744, 759, 822, 2238 and 2343), nor for 148 of 30,000 starts at any cloud, such as
   `--sky 48 --night 7 --cloud 2`. The search wasn't exhaustive, and README.md allows an early
   throw, so this isn't counted as a bug.
