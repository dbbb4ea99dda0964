# Yo-Yo Down the Sky

A game for the terminal. Get a yo-yo from the top of the sky to a child's hand before bedtime,
by turning each fall into spin and spending it well. Each sky has a week of harder and harder nights.

    stet build
    tmp/main                # the first sky, on its first night that isn't yet won
    tmp/main --sky 7        # each number is another
    tmp/main --night 5      # any night from 1 to 7
    tmp/main --cloud 13     # practice, starting under any cloud from 1 to 15
    tmp/main --book FILE    # another record book than .yoyo-book in the home folder

It's best at 80 by 24 or larger, in a terminal with full color. It fits 60 by 16, with shorter gauges
and words, and it plays in 256 colors, or in 16 with a plain blue sky.

## How to play
| Key | What it does |
|-|-|
| ↓ | Unwinds, turning the fall into spin. At the string's end it lets go, and on a ledge it brakes |
| ↑ | Spends spin on climbing back |
| ← → | Spends spin on a scoot along a rainbow ledge, or on a leap when wound up under a cloud |
| Space | Hooks a new cloud just overhead, once the yo-yo is wound up. A little early is fine |
| p, Esc | Pauses, and shows the keys and the eight tricks. Then r starts again, and n is the next sky |
| Tab | On a small screen, turns the card between the keys and the tricks |
| Enter | Plays. After a landing, it starts the sky's next night |
| b | While the clock is stopped, shows this sky's records. There, 1 to 7 start that night, and b goes back |
| q | Quits |

Once you let go, spin winds the string in, so don't hold on till it has all run down. Birds knock
you off, pink clouds dissolve, and a gust (`~~>`) spins you up or blows you along. After a miss, a
gust carries you back to your last firm cloud while the clock runs. The bottom line warns of birds
and of a dissolving cloud, and hints at what to do next. The landing reports your time and tricks.

| Trick | Points | How it's made |
|-|-:|-|
| Sleeper | 50 | Hold for 2 seconds, out of the wind |
| Walk the Dog | 50 | Roll a long way on a rainbow |
| Gravity Pull | 80 | Climb all of the string |
| Breakaway | 80 | Leap from the top of the string |
| Pinwheel | 30 | Fill up with spin in a gust |
| Close Shave | 100 | Just miss a bird |
| Last Gasp | 100 | Stay till a pink cloud is nearly gone |
| Shooting Star | 120 | Hook at the very end of a long fall |

## Nights, medals and the book
| Night | 1 | 2 | 3 | 4 | 5 | 6 | 7 |
|-|-|-|-|-|-|-|-|
| Bedtime | 2:30 | 2:10 | 1:55 | 1:40 | 1:30 | 1:20 | 1:15 |
| Lines of birds | 6 | 7 | 8 | 9 | 10 | 11 | 12 |
| Pink clouds | 4 | 4 | 5 | 5 | 6 | 6 | 7 |

Night 1 opens with lessons, and the others deal the same 15 stages in any order. Each sky and night
has its own layout, the same every time. A sky opens on its first night that isn't yet won, or on
night 7 if all are. That goes for n too, while r repeats the same night.

Any landing earns **bronze**. One with no tumble and no bird bumped earns **silver**, and silver with
six or more different tricks earns **gold**. The score is the tricks' points, and 10 for each whole
second left.

The book keeps the best time, score and medal for each sky and night, each separately. A landing from
the top is saved at once, and its report says which are new bests. Several games can share a book.
A missing or empty file is an empty book, and a file that can't be read as one is never changed.

The instructions warn that a landing won't be saved, and say why, if the book can't be read, its
folder is missing, or there's neither `--book` nor a home folder. They go by how things are when the
game opens, and afresh at each pause, and you can always play. Other failures, such as a full disk
or a folder that you may not write in, show only in the landing's report. **A failed save isn't
tried again.**

## Practice
`--cloud N` starts under the Nth cloud from the top, as the bedtime card counts them, or under the
nearest firm one above it if that's pink. It goes with the other options. The yo-yo is wound up and
at rest, with all of the night's time, and a miss brings it back there until it hooks another firm
cloud. r starts again from the same cloud, while Enter after a landing, n and the book's digits start
at the top.

A landing from below the first cloud gets its report, but **isn't saved in the book** and doesn't
win the night. The instructions and the report both say so.

## What's proved
For any sky, any night, any starting cloud and any keys:

**Motion**
- A game starts under the cloud that it's given, or the nearest firm one above it. The yo-yo is wound
  up with no speed or spin, no time has gone, and there are no points, tumbles or birds bumped.
  Which cloud the option and each key give it is only tested.
- Outside a gust, height, speed and spin never add up to more than they did before. A gust adds a
  fixed amount at most in each tick. The rescuing gust lifts, but adds no speed or spin.
- Wound and unwound string always total the same length, and a hooked yo-yo hangs under its cloud
  by just the unwound part.
- Unless it's being rescued, the yo-yo never rises farther than its spin can pay for, goes sideways
  only when it has speed that way, and never drops through a rainbow that it's over, or the ground.

**Clouds and birds**
- It hooks a new cloud only when it's wound up. A throw that's out then hooks exactly when a cloud
  is in reach overhead, and never one that has dissolved or that the yo-yo last left.
- A pink cloud lasts three seconds from when it's first hooked, and forms again after a miss.
- Apart from a key, only a bird, the ground or a pink cloud's end takes the yo-yo off its cloud.
- Outside a rescue, a bird that touches the yo-yo leaves it no cloud and no spin. Only such a bird
  is counted as bumped, never twice, and it then stays counted.

**Rescues**
- A miss is rescued in the same tick, and counts as one tumble. A rescue begins only on the ground,
  at more than the speed of a 14-row fall, or on a ledge where the yo-yo has all but stopped or has
  met a bird.
- A rescue moves the yo-yo only toward the last firm cloud that it hooked or started under, never
  stalls, and ends with it wound up and at rest under that cloud.

**The landing**
- The game is won exactly when the loose, wound-up yo-yo comes to the child's hand by bedtime, and
  is lost only at bedtime. After either, its time and tricks never change.
- Tricks count only on hooking a cloud that's farther on than any before, or on landing. A miss or
  a bird's hit loses those that haven't counted, and nothing loses those that have. That a trick
  which was made does get counted is only tested.
- A Close Shave needs a nearby bird that has never touched the yo-yo. Any bird's touch, even one
  that isn't a hit, loses a Close Shave that hasn't counted. Touches during a rescue are ignored.
- While the game is paused, no move changes it. That its clock stands still is only tested.

**Medals and the book**
- A landing's medal follows the rules above, from its counts of tumbles, birds and tricks. Its score
  is its tricks' points, and 10 for each whole second before the night's bedtime.
- A landing from the first cloud starts one save, at once, under the sky and night being played.
  Nothing else starts a save or writes a file, so looking at the book changes nothing.
- Adding a landing to a book changes no other sky or night. Its time, score and medal each become
  the new best exactly when they beat the old one, or there was none.
- What's prepared for saving keeps every record that was read from the book, or a better one.
- A book's opening night for a sky is the first with no record, or else night 7.

These stop short of the file. Reading it, and that the new landing really gets into it, are only
tested.

**The view**
- With a picture of at least 60 columns and 14 rows, as on a 60 by 16 screen, no part of the yo-yo
  is off any edge of the view or under the track, and there's room below it for the first two rows
  of a rescuing gust.
- Sideways, the view moves only the way that the yo-yo does, and never farther.
- A gauge has all of its cells lit exactly when its value is full, and none exactly when that's 0.
  Which value it's given is only tested.

The proofs cover the numbers behind the picture, and not the drawing itself. Nor do they rule out a
crash: an overflow, or a sky whose first cloud is pink, would be caught only at run time.

**That nights 2 to 7 can be won** from the top is checked each time that one is laid out. A tryout
presses each key at least a third of a second after the last, and after its hint appears. It has to
land with no tumble or bump and ten seconds to spare, or the night is dealt again. That a layout is
kept only if the tryout passes it is proved, but the tryout itself is only tested, by replaying its
keys.

## What's only tested
- **That night 1 can be won** with no mishap and time to spare, and that no run of blunders leaves
  the yo-yo stuck on any night. A test pilot plays generated skies by the hints, and throws early.
- **That a night can be won from any lower cloud** in the same way, that no gust or bird reaches a
  yo-yo that waits there, and that the view and the track's marker are there from the start.
- **That the book's file is safe** through a kill, a power cut or a failing disk, that games which
  share it lose none of each other's records, and that any other file is left alone.
- **Each night's bedtime, birds and pink clouds,** and that the layouts of 30 skies haven't changed.
- **That the hints' offers are true,** birds, pink clouds and bedtime aside. After long waits and
  wrong keys in generated skies, a scoot is offered just when it gets to the next cloud, and a
  landing is promised just when it comes.
- **That no warning is left out.** A hint warns of just the dangers that there are, and each pause's
  warning about the book is compared with what a save then does.
- **That things can be seen** in full color, 256 and 16. Nothing in play has the color of the sky at
  any height or hour, the hand and face contrast with it, and the gauges, hints and cards are light
  on dark. In 16 colors, the scenery has none of the yo-yo's. Contrast goes by xterm's own colors,
  which a terminal's theme may change.
- **That no words or gauges are cut off,** at generated sizes from 60 by 16 up.
- **That the screen is true.** All through careless games in generated skies, and over each whole
  sky, it's compared with the game, both ways: every gust is marked and calm air isn't, and the
  rainbows, clouds and birds are just where the yo-yo would meet them. So are the yo-yo, its string
  and its rescuing gust, and, in a few set skies, the child's hand, the thrown loop, which way a bird
  faces and a pink cloud's fading.
- **That the screen's size doesn't change the game,** and that the clock keeps real time.
- **The report, the book's page, the gauges and the track's marker.** The count of birds is compared
  with an onlooker's, which shows that each hit is counted.
- What each key does, how long a throw stays out, how fast the yo-yo goes, what makes each trick
  and what it's worth, and how a sky is laid out.

Nothing else checks the scenery's looks, or the other hints' wording.

## The code
| In src/ | What it has |
|-|-|
| units, yoyo | The measures, and the yo-yo's physics |
| sky, nights | What a sky holds, and what each night asks |
| layout, tryout | How a sky's night is laid out, and the check that it can be won |
| game, tricks | One descent, and its tricks |
| rules | The words that the game's claims are written in |
| coach | The hints, which look ahead in a rehearsal of the game. pilot.tests plays by them |
| marks, book, book_file | What a landing earns, the bests, and the file that keeps them |
| app, view, main | Pausing, the camera and when to save, the keys, and the terminal |
| scene, scenery, sprites, picture, gauges, cards | The drawing |
| inks | Each color, and the one that stands for it among 16 |
