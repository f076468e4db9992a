# The Buffalo Is the Level

You're an oxpecker, and a buffalo's hide is the only ground. You have 90 seconds to pick off its
ticks. Every step tickles, and it answers with a tail swipe, a shrug, a head toss or a roll in the
mud. Sunset shows a map of what you cleaned. There are three buffaloes, each touchier than the last,
and the browser keeps your best score on each.

It's a web page of HTML and SVG, written in Stet. Stet's pages are experimental, and this one has
been tried only in Chromium.

    stet run --watch    # serves it at http://127.0.0.1:8080, and needs Node 22.15 or later
    stet test           # some of the tests need Chromium
    stet prove

## How to play

| To | Keys | Finger or mouse |
|-|-|-|
| Scramble, or steer in the air | Arrows or WASD | Press and hold where you want to go |
| Hop, and then flutter up to three times | Space | Hop |
| Grip, or grab the hide from the air | Hold C or Shift | Hold Grip |
| Pause, or mute | P or Escape, and M | The buttons at the top |

- Stop by a tick to peck it. A small one is worth 10. A fat blue one takes tugging, and is worth 30.
- Steps, landings and tugging all tickle, and the ears and tail are twice as ticklish. A spot glows
  as it itches, until a blow relieves it.
- When the buffalo marks a spot, you can leave, grip, or stay and be launched. A swipe sends you to
  the head, a toss to the rump, a shrug straight up, and a roll onto the upturned belly.
- A launched bird snatches the ticks that it passes, for double. Steer down to swoop across the
  hide, and let go to land.
- A fall to the earth costs 3.5 seconds. Being rolled into the mud slows you and stops you from
  fluttering, until 3 seconds after you're out.
- The last tick ends the day early, with 10 points for each second that's left.

## The rules that it keeps

These are proved for every slice of time and every input, of `Game.advance` and what it calls. That's
the only way in which the page can change a game.

- **The buffalo aims at its most irritated spot, with a move that can reach it.** No spot itches more
  than the target at the moment that the wind-up begins. It then keeps that aim, so that it can be
  dodged. It always answers an itch that's past its patience, once it has rested. What each move can
  reach is a table, and that the drawn tail, horn or skin really gets there is only tested.
- **It always winds up first,** for at least 0.8 seconds of the game's time.
- **A clinging bird stays on the same patch of skin,** unless it steps or hops, or a blow launches
  it. No blow launches a bird that grips. That it's drawn on that patch is only tested.
- **Every step tickles** the spot that it lands on, though a blow in the same instant may relieve
  that.
- **Each tick can be collected only once.** No tick appears, moves or comes back, and the points for
  ticks are always the sum of what the collected ones are worth. That the bird has to be near a tick
  to get it is only tested.

Everything else is only tested: the physics, where a launch lands, the scattering of the ticks, the
controls, pausing, the figures, the map and the saved scores. One test cleans the easiest buffalo
through the page, with only the keys. Nothing checks that the other two can be cleaned in time, or
how the sounds sound.

## The code

- `site/src/rules/` has the game, with no vars or views. Start at `game.stet`. The bird's place is a
  `Patch`, which is a part of the buffalo and a point on that part, and a `Pose` says where that is.
- `site/src/art/` draws. It uses the same outlines and transforms that the bird stands on.
- `site/src/play.stet` runs the frames, `input.stet` reads the player, and the rest are the screens.

It uses Stet's look, icons, dialog, tooltips, shortcuts and zoomable. The keys for play don't go
through shortcuts, which reports presses and not what's held. The warnings aren't toasts, since each
has to last exactly as long as its wind-up. The day's figures are a short list and not a table, so
there's no data_table.
