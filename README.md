# The Buffalo Is the Level

This is a short game for a web browser. You're an oxpecker, a bird that rides a buffalo and picks
off its ticks, and you try to get them all before sunset. Every step tickles, and the buffalo
answers with a tail swipe, a shrug, a head toss or a roll in the mud. You need those blows, since
crusts of mud lock some ticks away.

## Start it

You need Stet, and Node 22.15 or later. Run this in the project's folder, and then open
http://127.0.0.1:8080.

    stet run --watch

The game is a page of HTML and SVG. Stet's pages are experimental, and this one has been tried only
in Chromium.

## Play a first day

1. Leave Old Dozy chosen, and press **Hop on**.
2. Scramble to a tick, and stop there until the bird has pulled it out. A fat blue one takes longer.
3. Watch for a glow, which shows where the buffalo itches. When it marks a spot, a blow is coming.
   You can leave, grip to hang on, or stay and be launched.
4. Find the patch of pale, cracked mud. Each lump there is a buried tick. Stop by one, and the bird
   raps on the crust until the buffalo strikes there. Pacing on the crust works too.
5. At sunset, look at the map of what you cleaned. The browser keeps your best score on each
   buffalo.

| To | Keys | Finger or mouse |
|-|-|-|
| Scramble, or steer in the air | Arrows or WASD | Press and hold where you want to go |
| Hop, and then flutter up to three times | Space | Hop |
| Grip, or grab the hide from the air | Hold C or Shift | Hold Grip |
| Pause, or resume | P or Escape | The button at the top, and Keep going |
| Turn the sound off or on | M | The button at the top |

There are three buffaloes, each touchier than the last. Thunder is meant to be tight.

| Buffalo | Ticks | Crusted spots at dawn |
|-|-|-|
| Old Dozy | 26 | 1 |
| Thistle | 42 | 2 |
| Thunder | 54 | 3 |

## The rules

A rule that begins in **bold** is proved, and the others are only tested.
[What's proved and what's tested](#whats-proved-and-whats-tested) says what that covers. Times are
the game's own. Distances are in the picture's units, and the bird is about 90 long.

### The day and the score

- **The day ends when 90 seconds have passed or no tick is left,** and no sooner. Buried ticks have
  to be picked too, but it doesn't matter what mud is left. Nothing changes after that, not even the
  mud.
- **The score comes from ticks, cracks and spare daylight.** A small tick is worth 10 and a fat one
  30, or double if it was snatched. Each different spot that's cracked is worth 50, so cracking it
  again earns nothing. A clean hide adds 10 for each second that's left, counting a part of one as a
  whole.
- Within one instant the bird acts, then mud sets, then a blow lands. The day's last instant is
  played out like any other, so a crack that comes with the last tick counts.

### Ticks

- **A tick has to be tugged out or snatched.** A bird that clings and doesn't grip tugs at the
  nearest unburied tick within its beak's reach, which is 34 units. The tick comes out after a long
  enough unbroken tug. A launched bird snatches an unburied tick whenever one is within 46 units. No
  other bird does either.
- **Each tick can be collected only once.** No tick appears, moves or comes back.

### Getting about

- **The hide is the only ground.** No step or landing leaves the bird clinging to a point outside
  the buffalo's outlines.
- **A clinging bird stays on the same patch of skin,** and moves with it, unless it steps or hops,
  or a blow launches it.
- In the air, steer down to swoop across the hide, and let go to land.
- A fall to the earth costs 3.5 seconds.
- Being rolled into the mud slows the bird and stops it from fluttering, until 3 seconds after it's
  out.

### The buffalo's temper

- **Steps, landings, tugging and rapping tickle,** and nothing else does. Stepping, tugging and
  rapping each add to an itch at the same rate, and a landing adds as much as 0.32 seconds of them.
  The beak tickles the tick's spot, even if the bird stands on another. The ears and the tail count
  double. Only a blow that's aimed at a spot relieves it, and that leaves no itch there.
- **The buffalo winds up when it's provoked, and only then.** Once it's calm and rested, either of
  two things provokes it. One is an itch that has reached its patience. The other is a rap that has
  lasted a second and is still going on, at a spot that itches as much as any.
- **It aims at its most irritated spot.** No spot itches more than the target as the wind-up begins,
  and a spot that has had that second of rapping wins a tie. It then keeps that aim, so that it can
  be dodged.
- **It always winds up first,** for at least 0.8 seconds. The blow lands within 2.4 seconds of the
  wind-up's start, unless the day ends.
- **Its move can reach that spot.** The tuft or a horn lands on the spot, or the blow flings that
  skin, or a roll puts a third of it under the mud. For the legs, that's a third of the near shin.
- It rolls for the belly and the legs, and never for the ribs or the flank. The back gets a shrug,
  or a roll if the last move was a shrug of the back. A rap brings the same move as any other itch
  there.
- **A blow launches a bird that's in its way and doesn't grip,** and no other. In the way means
  clinging to the target, or to the tail in a swipe, the head or an ear in a toss, or anywhere in a
  roll.
- A swipe sends the bird to the head, a toss to the rump, a shrug straight up, and a roll onto the
  upturned belly.

### Mud

Each spot is bare, wet or crusted.

- The dawn's crusts are drawn afresh each day from the rump, haunch, flank, ribs, withers and
  shoulder.
- **No tick is collected while its spot is crusted,** and a buried tick never keeps the bird from
  another in reach. Ticks in wet mud are taken as usual. A tug that's unfinished when the mud sets
  is lost, even if a blow frees the tick in the same instant.
- **A swipe, shrug or toss cracks the crust off the spot that it was aimed at,** and no other,
  wherever the bird is. It leaves wet mud as it was.
- **Any roll leaves the back, belly, hind legs and forelegs wet,** whatever they were. Softening a
  crust in that way isn't a crack. So any blow that's aimed at a crusted spot leaves it uncrusted.
- **Wet mud sets into crust 20 seconds after the latest roll landed.** Nothing but a crack, a roll
  or this setting changes the mud.
- Wet mud is dark and glossy, and dries visibly through its last 5 seconds.
- Mud on the hide changes nothing about steps, tickles, aim, wind-ups, Grip, launches or muddy
  wings.

### Rapping

- **A clinging bird that's left alone raps at the nearest buried tick within its beak's reach,**
  even in the instant that it lands. It never raps while it has a tick to tug, or while it's
  steered, hops or grips.
- **A rap's second is counted whatever the buffalo is doing,** and a move that's under way goes on
  as it is. The count starts again after any break, or at another spot.
- **Rapping itself never collects a tick, changes the mud or earns a point.** While the bird raps,
  no tick changes. Nor does the score or the mud, except as a blow lands or wet mud sets on time.
- A rapping bird hammers with its bill, its lump shakes in a pale burst, and there's a soft knock
  unless the sound is off.
- When the bird stops with a buried tick in reach, the advice says to rap, or to keep at it, or to
  let go if the bird grips. Only a wind-up's warning comes before that.

### Fingers and the mouse

What's said here of a finger goes for the mouse too, while its left button is down.

- A finger on empty hide or sky steers the bird toward whatever is under it at that moment.
- If several fingers are on the picture, the newest one steers. The keys outrank it, unless they
  cancel each other.
- A finger that has taken a tick stays with it, buried or not, through any crack, roll or setting of
  mud, and though a narrow window scrolls. The bird goes to the tick's edge and stops, to tug or
  rap. To get on or off a leg, the tail or the head, it goes by the joints.
- **A finger steers nothing once its tick is picked,** nor in a launch that began after it came to
  that tick.
- After such a launch, it takes the bird back to the tick.

A finger catches and loses a tick by these rules:

- **A finger that's pressed on a tick takes a tick that it's on,** and so does one that's on a tick
  at any move of a slide, however small. It never takes one that it isn't on. It's on a tick if it's
  within 23 units of the middle.
- Those 23 units are 12 pixels at 390x800, and 17 at 1280x720. If a finger is on several ticks, the
  nearest counts.
- **A resting finger neither catches a tick nor loses one,** whatever passes under it. It's at rest
  as it's pressed, and stays so until it's more than 5 pixels from where it came to rest, or more
  than 10 if it has a tick.
- Beyond that, it's sliding. It comes to rest again, right where it is, once 0.3 seconds have gone
  by without its getting more than 5 pixels further.
- A sliding finger that's on no tick lets go of its own once it's more than 10 pixels from where it
  was last on that. Lifting the finger lets go too.

### Pausing and muting

- In a pause, no key moves the bird, the buffalo or the clock, and a rap keeps its count. A pause
  lets go of steering, Hop and every finger.
- Leaving the window or the page, even by Back, pauses, and lets go of the keys for Grip too.
- If C or either Shift is down as you go from the menu back to play, even by Start over, the bird
  grips from the first moment until that key is let go. It doesn't matter when the key went down.
  A day that's begun from the title or the sunset begins with no key held.
- M works in the menu too, and leaves the game paused. P, Escape and M all work with Shift held, and
  a key that's held down acts once.
- Pause and Mute act once for each tap, as that finger lifts, whatever other fingers are down.

### Out of sight

During play, the left and right sides of the window each count the unpicked ticks, buried or not,
whose middles are beyond them, and show no count for none. From the start of a wind-up until its
blow lands, a side also warns whenever the middle of the buffalo's mark is beyond it. These signs
cover no control or advice, and a finger on one steers as it does anywhere else.

### Zoom

Play always begins and resumes with the whole game in view, and two fingers never zoom during play.
The title, the menu, the sunset card and the map can be enlarged by a pinch. The browser keeps that
zoom, so the game is drawn smaller to fit it, and looks and steers as usual. The next menu or card
is still enlarged, until a pinch anywhere on it zooms back out.

### The map

Each spot is shaded by how clean it is, and every tick has its mark where it bit. A spot's name and
count stand off the hide, at the end of a line from a dot on that spot. So however the ticks were
scattered, no mark, name or count covers another. A spot that ended the day crusted has cracks drawn
over its shading, and the figures have a line for the points from cracks.

In a window that's up to 1200 pixels wide or 544 high, the map has a letter in place of each label,
and a list under it gives the names and counts. Either way, they're in type of at least 11 pixels
without zooming. The card scrolls if it has to.

## What's proved and what's tested

The first of these commands proves the claims, and the second runs the tests. Some tests need
Chromium, and the scripts need Python 3 too.

    stet prove --thorough
    stet test --thorough --scripts

### Proved

The rules in bold cover the day's end and the score, how ticks are collected, the bird's footing,
the buffalo's temper, mud and rapping. They're proved for every instant of play, whatever the player
presses, as claims about `Game` and its `advance`, which is the only way in which the page can
change a game. Those on fingers are proved of each finger, as claims about `Pointer`.

That a move reaches its spot is proved at one point in the buffalo's stride, and tested at others.
The proofs also take these things from the code on trust, and they're only tested:

- which spot a patch of skin belongs to, and whether a point is inside an outline
- which pose goes with each moment of a move, and where a pose puts a patch
- each buffalo's patience and rest, and how long each kind of tick takes to tug out
- which controls count as staying put

The proofs say nothing about a call that panics. An overflow, or a day's scatter that finds no room
on a spot, is checked for at run time.

### Only tested

- The controls and pausing are only tested. So it's proved that no blow launches a gripping bird,
  but only tested that a held key still grips after a pause.
- So is the rest of what a finger does, such as which point is under it. That a bird never falls
  while a still finger is on a tick is tested on generated days, on all three buffaloes.
- Zoom, Back and Forward, and taps with other fingers down are tested in Chromium with emulated
  touch, and not on a real phone.
- How the bird gets about is only tested: how far a step goes, flight, where a launch lands, and
  that it can get to each spot to provoke a blow there.
- So is how a day begins: where the ticks and the crusts are, and that the bird is on the hide.
- So is all that's shown, sounded or saved. That includes that the bird is drawn where it is, that a
  wind-up can be seen even on a page that stalls, the advice, the signs, the figures, the map and
  the best scores. The map's labels are measured in Chromium, against every place where a tick could
  bite.

That a day can be won is tested too. A scripted player with only the arrows and Grip cleans all
three buffaloes on 200 generated days, both by pacing on crusts and by waiting by lumps. It may try
16 routes, or 64 on Thunder, where about seven in ten run out of time. On Thistle, its first route
wins at least as many of 100 days by waiting as by pacing. Another test cleans Old Dozy through the
page. Nothing checks how hard people find it, or how the sounds sound.

## Known limits

These are known, and haven't been fixed.

- In a small window, such as 390x664, the advice can hide a launched bird.
- Taps on Hop or Grip past the day's end can hit a button of the sunset card, and lose the map.
- A finger can't mute during a pause, and trying resumes play in a wide window. The menu's buttons
  need other fingers lifted.
- While a tooltip shows, Escape only closes that. P doesn't pause on a Russian layout.
- The advice for a rap on the back promises a crack even when a roll is coming.
- A still finger may need Grip to get the bird to the tail or the far ear.
- The map's labels and key can't be read in a dark high-contrast theme. Its letters are under 11
  pixels in small, wide windows, such as 667x331.
- Unmuting in one tab can leave another silent.

## The code

- `site/src/rules/` has the game, with no vars or views. Start at `game.stet`, which has the state
  and the claims, and whose `advance` runs the stages in `game/`. The bird's place is a `Patch`,
  which is a part of the buffalo and a point on that part, and a `Pose` says where that is.
  `pointer.stet` has a finger's rules, and `route.stet` the way to its tick.
- `laws.stet` spells out what the claims mean, and `reach.stet` measures what each move reaches. No
  play depends on those two, so keep them apart from the code that they judge.
- `site/src/art/` draws. It uses the same outlines and transforms that the bird stands on. The
  shapes of mud are worked out from those at build time, in `daub.stet`.
- `site/src/play.stet` runs the frames, `input.stet` reads the player, `viewport.stet` follows the
  browser's zoom, and the rest are the screens.

Most tests are in a `.tests` file beside the code that they test. So those on ticks, launches, mud
and raps are in `rules/game/`, as `hunt`, `blows`, `crusts` and `raps`. The controls are tested
through the page, in `keys`, `fingers`, `fingers_on_ticks`, `shortcuts`, `tools` and `pause`. Page
tests begin a day and read the picture by `helpers.tests`. The scripts in `test/` drive Chromium
itself, for what a page test can't do, such as a pinch or going Back.

It uses Stet's look, icons, dialog, tooltips, shortcuts and zoomable. The keys for play don't go
through shortcuts, which reports presses and not what's held. The warnings aren't toasts, since each
has to last exactly as long as its wind-up. The day's figures and the map's key are short lists and
not tables, with nothing to sort or filter, so there's no data_table. Fingers on the picture don't
go through gestures, which joins them into one drag or pinch, where here each one steers by itself.
