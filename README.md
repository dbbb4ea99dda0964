# Yo-Yo Down the Sky

A game for the terminal. Get a yo-yo from the top of the sky to a child's hand in the two and a half
minutes before bedtime, by turning each fall into spin and spending it well.

    stet build
    tmp/main              # the first sky
    tmp/main --sky 7      # each number is another

It's best at 80 by 24 or larger, in a terminal with full color.

## How to play
| Key | What it does |
|-|-|
| ↓ | Unwinds, turning the fall into spin. At the string's end it lets go, and on a ledge it brakes |
| ↑ | Spends spin on climbing back |
| ← → | Spends spin on a scoot along a rainbow ledge, or on a leap when wound up under a cloud |
| Space | Hooks a new cloud just overhead, once the yo-yo is wound up. A little early is fine |
| p, Esc | Pauses, and shows the keys and the eight tricks. Then r starts again, and n is the next sky |
| q | Quits |

Once you let go, spin winds the string in, so don't hold on till it has all run down. Birds knock
you off, pink clouds dissolve, and a gust (`~~>`) spins you up or blows you along. After a miss, a
gust carries you back to your last firm cloud while the clock runs. The bottom line hints at what to
do next, and the landing reports your time and tricks.

## What's proved
For any sky and any keys:
- Outside a gust, height, speed and spin never add up to more than they did before. A marked gust
  adds a fixed amount at most in each tick. The rescuing gust lifts, but adds no speed or spin.
- Wound and unwound string always total the same length.
- Unless it's being rescued, the yo-yo never rises farther than its spin can pay for.
- It hooks a new cloud only when it's wound up.
- The game is won exactly when the loose, wound-up yo-yo comes to the child's hand by bedtime, and
  is lost only at bedtime. After either, its time and tricks never change.
- With a picture of at least 60 columns and 14 rows, as on a 60 by 16 screen, no part of the yo-yo
  is off either side of the view or under the track, and there's room below it for the first two
  rows of a rescuing gust.
- Sideways, the view moves only the way that the yo-yo does, and never farther.

The proofs don't rule out a panic, such as an overflow. That's checked at run time.

## What's only tested
That a sky can be won, even after a run of blunders: a test pilot plays generated skies by the
hints. Also what each key does, which cloud a throw finds, birds, dissolving clouds, what counts as
a trick, the report, and everything that's drawn, including where the gusts are marked. The
report's count of birds is compared with an onlooker's, over careless games in generated skies.
Such games also check that the yo-yo stays below the top of the screen, that it and its gust are
really drawn there, and that all around them keeps its place as the view slides.

## The code
| In src/ | What it has |
|-|-|
| units, yoyo | The measures, and the yo-yo's physics |
| sky, layout | What a sky holds, and how a numbered one is laid out |
| game, tricks | One descent, and its tricks |
| rules | The words that the game's claims are written in |
| coach | The hints, which pilot.tests plays by |
| app, view, main | Pausing and the camera, the keys, and the terminal |
| scene, scenery, sprites, picture, gauges, cards | The drawing |
