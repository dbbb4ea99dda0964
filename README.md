# Yo-Yo Down the Sky

This is a game for the terminal. You steer a yo-yo down from cloud to cloud, and have to get it into
a child's hand before bedtime. Each fall turns into spin, and spin pays for everything else that the
yo-yo does. Every sky has 15 clouds, and a week of harder and harder nights.

## How the game works
The yo-yo starts under the top cloud, **wound up**, with all of its string rolled around it. When it
unwinds, the fall turns into **spin**. It then holds at the string's end, where the spin slowly runs
down. If you **let go** of the cloud, the yo-yo falls, and its spin winds the loose string in. Once
it's wound up again, you can throw the string up to a cloud that's just overhead, and **hook** that.

The next cloud isn't always straight below, so spin has three other uses. A **climb** takes the
yo-yo back up its string. A **scoot** rolls it along a rainbow. A **leap** takes it sideways, from
the top of its string. A **gust**, drawn as `~~>`, spins it up while it's on a cloud, and otherwise
blows it along.

There are two dangers. If you **bump** a bird, it knocks the yo-yo off its cloud and takes all of
the spin. A **pink cloud** dissolves three seconds after you first hook it, while a white one is
**firm**.

A **tumble** is a miss: the yo-yo falls freely for 14 rows, stops on a rainbow with no spin, or
reaches the ground. It doesn't end the game. A rescuing gust carries the yo-yo back to its last firm
cloud, with no spin, while the clock runs on. You win by a **landing**, which is when the wound-up
yo-yo falls into the child's hand.

## Your first game
You need Stet, and a terminal of at least 60 columns by 16 rows. The game is best at 80 by 24 or
larger and in full color, but it also plays in 256 colors or 16. Run these in the project's folder:

    stet build
    tmp/main --sky 1 --night 1

The top line shows the clock, your points, and gauges for spin, speed and wound string. In play, the
bottom line warns of any danger, and hints at what to do next.

1. Press Enter to put the instructions away and start the clock.
2. Press ↓. The yo-yo unwinds, and the SPIN gauge fills about halfway.
3. Wait for the hint "↓ lets go. Then Space hooks the next cloud." Press ↓ again within five
   seconds.
4. About a second later, the hint changes from "Winding in" to "Wound up!" Press Space right then.

The yo-yo now hangs from the second cloud, and the hints lead on from there. If it tumbled instead,
wait until it's back, and try again from step 2. Press q to quit.

## Keys and options
| Key | What it does |
|-|-|
| ↓ | It unwinds. At the string's end it lets go, and while the yo-yo is rolling it brakes. |
| ↑ | It climbs. |
| ← → | They scoot on a rainbow, and leap when the yo-yo is wound up under a cloud. |
| Space | It throws the string to hook a cloud. A little early is fine. |
| p, Esc | They pause the game, and show the instructions. |
| q | It quits. |

These keys work while the clock is stopped.

| Key | What it does |
|-|-|
| Enter | It plays. After a landing, it starts the sky's next night, if there is one. |
| r | It starts the same night again. |
| n | It starts the next sky. |
| b | It shows this sky's records. There, 1 to 7 start that night, and b goes back. |
| Tab | On a small screen, it turns the instructions between the keys and the tricks. |

| Option | What it chooses |
|-|-|
| `--sky 7` | Each number is another sky. The default is 1. |
| `--night 5` | This is any night from 1 to 7. |
| `--cloud 13` | This is a cloud from 1 to 15 to start under, for practice. |
| `--book FILE` | This is where to keep your records. The default is `.yoyo-book` in your home folder. |

## Tricks, score and medals
A trick counts when you hook a cloud that's farther down than any before, or land. A tumble or a
bump before then loses it. Each kind counts once between one cloud and the next.

| Trick | Points | How to make it |
|-|-:|-|
| Sleeper | 50 | Hold for 2 seconds, out of the wind. |
| Walk the Dog | 50 | Roll a long way on a rainbow. |
| Gravity Pull | 80 | Climb all of the string. |
| Breakaway | 80 | Leap from the top of the string. |
| Pinwheel | 30 | Fill up with spin in a gust. |
| Close Shave | 100 | Just miss a bird. |
| Last Gasp | 100 | Stay till a pink cloud is nearly gone. |
| Shooting Star | 120 | Hook at the very end of a long fall. |

A landing's report gives your time, tricks, score and medal. The score is the tricks' points, and 10
for each whole second left before bedtime. Any landing earns **bronze**. One with no tumble and no
bump earns **silver**, and silver with six or more different tricks earns **gold**.

## Nights
| Night | 1 | 2 | 3 | 4 | 5 | 6 | 7 |
|-|-|-|-|-|-|-|-|
| Bedtime | 2:30 | 2:10 | 1:55 | 1:40 | 1:30 | 1:20 | 1:15 |
| Lines of birds | 6 | 7 | 8 | 9 | 10 | 11 | 12 |
| Pink clouds | 4 | 4 | 5 | 5 | 6 | 6 | 7 |

Each sky and night has its own layout, which is the same every time. Unless you choose a night, a
sky opens on the first that you haven't won, or on night 7 if you've won them all.

## The record book
The book keeps the best time, score and medal for each sky and night, each separately. A landing is
saved at once, and its report says which bests are new. Several games can share a book, and a
missing or empty file is an empty book.

You can always play, but saving has limits:
- A landing can't be saved if the book can't be read, its folder is missing, or there's neither
  `--book` nor a home folder. The instructions say so, and why, at the opening and at each pause.
- Other failures, such as a full disk or a folder that you may not write in, show only in the
  landing's report.
- **A failed save isn't tried again.**
- A file that can't be read as a book is never changed.

## Practice
`--cloud N` starts under the Nth cloud from the top, or under the nearest firm one above it if
that's pink. The yo-yo is wound up and at rest, with all of the night's time. The key r starts again
from the same cloud, and every other way to start a game starts at the top.

A game that starts below the first cloud is practice. Its landing gets a report, but **isn't saved**
and doesn't win the night. The instructions and the report both say so, and name the cloud.

## What's proved, and what's only tested
A proof covers every sky, night, starting cloud and run of keys, while a test tries only some. To
check both, run `stet prove --thorough` and then `stet test --thorough --scripts`.

### Proved
- **Nothing comes for free.** Outside a gust, height, speed and spin never add up to more than they
  did before. Outside a rescue, the yo-yo rises only as far as its spin can pay for.
- **The string keeps its length,** counting what's wound and what's unwound.
- **The yo-yo hooks a cloud only when it's wound up.** A throw that's out then hooks just when a new
  cloud is in reach. A pink cloud holds it for three seconds at most.
- **Only a bird that touches the yo-yo counts as bumped,** and none counts twice.
- **Every tumble is counted and rescued.** The rescue never stalls, gives no speed or spin, and
  leads only to the last firm cloud.
- **A landing is real.** The game is won just when the wound-up yo-yo falls to the child's hand by
  bedtime, and is lost only at bedtime. After either, its time and tricks never change.
- **The score and medal follow the rules above,** given the time and the counts of tricks, tumbles
  and bumps. A trick counts only at a farther cloud or a landing, and is then never taken away.
- **Only a landing from the first cloud starts a save.** What's prepared for saving keeps every
  record that was read from the book, or a better one.
- **The view has room for all of the yo-yo,** on a screen of 60 by 16 or larger.

These are the main claims, and `stet prove --list-claims` lists them all. They cover the numbers
behind the picture, and not the drawing or the book's file. They don't rule out a crash.

### Checked as the game runs
Nights 2 to 7 can be won from the top. Each time that one is laid out, the program plays it by the
hints, taking a third of a second to react. It lays the night out again unless it lands with no
tumble or bump, and ten seconds to spare. That automatic player is itself only tested.

### Only tested
- **Winning.** Night 1 can be won, and so can any night from a lower cloud, by a player who throws a
  little early. No run of wrong keys leaves the yo-yo stuck.
- **Play.** Each key and option does what this page says, each trick that's made is counted, and so
  is each bump. The clock keeps real time, and the screen's size doesn't change the game.
- **Layouts.** Each night has its bedtime, birds and pink clouds, and 30 skies haven't changed.
- **The book's file.** It's read correctly, and a new landing gets into it. No record is lost to a
  kill, a power cut, a failing disk or another game, and the warnings about saving are true.
- **The hints.** They warn of just the dangers that there are. A scoot or a landing that they offer
  can be had, unless a bird, a pink cloud or bedtime gets in the way.
- **The screen.** Things are drawn where the game has them, and the gauges, the report and the
  book's page are true. No words are cut off at 60 by 16 or larger.
- **The colors.** Words are light on dark, and nothing in play has the color of the sky, in full
  color, 256 or 16. The tests go by xterm's own colors, which a terminal's theme may change.

Most of the scenery's looks aren't checked at all.

## The code
NOTES.md has the rules that must always hold, and the finer ones that this page leaves out.

| In src/ | What it has |
|-|-|
| units, yoyo | The measures, and the yo-yo's physics |
| sky, nights | What a sky holds, and what each night asks |
| layout, tryout | How a sky's night is laid out, and the check that it can be won |
| game, tricks | One descent, and its tricks |
| rules | The words that the game's claims are written in |
| coach | The hints, which look ahead in a rehearsal of the game |
| marks, book, book_file | What a landing earns, the bests, and the file that keeps them |
| app, view, main | Pausing, the camera and when to save; the keys and the bottom line; the terminal |
| gauges, instructions, report, book_page | The top line, and what each card says |
| card, wording, times | A card's box, long and brief words, and how a time is written |
| scene, scenery, sprites, picture | The drawing of the sky |
| inks | Each color, and the one that stands for it among 16 |

A module's tests are in the .tests file of the same name. The tests in camera, practice and saving
span several modules, and those in machine run the whole program on a simulated machine. The helpers
that tests share have five files of their own:

| In src/ | What it has |
|-|-|
| player.tests | Someone at the keyboard, who presses keys and reads the screen |
| pilot.tests | A player who follows the hints well |
| careless.tests | A player who follows them badly, with habits that each test chooses |
| scripts.tests | Games that are written out as keys and times |
| sight.tests | Ways to find things on a screen by how they look |

Some code is repeated on purpose, so that one slip can't change both a thing and its check. That
goes for rules.stet and the other spec functions, the numbers in claims and tests, the onlookers in
game.tests, and pilot.tests beside tryout.stet.
