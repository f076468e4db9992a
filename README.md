# The Buffalo Is the Level

You're an oxpecker, and a buffalo's hide is the only ground. You have 90 seconds to pick off its
ticks. Every step tickles, and it answers with a tail swipe, a shrug, a head toss or a roll in the
mud. You need those blows, since crusts of mud lock some ticks away. Sunset shows a map of what you
cleaned. There are three buffaloes, each touchier than the last, and the browser keeps your best
score on each. Old Dozy has 26 ticks, Thistle has 42, and Thunder has 54, which is meant to be
tight.

It's a web page of HTML and SVG, written in Stet. Stet's pages are experimental, and this one has
been tried only in Chromium.

    stet run --watch    # serves it at http://127.0.0.1:8080, and needs Node 22.15 or later
    stet test           # some of the tests need Chromium, and --scripts needs Python 3 too
    stet prove

## How to play

| To | Keys | Finger or mouse |
|-|-|-|
| Scramble, or steer in the air | Arrows or WASD | Press and hold where you want to go |
| Hop, and then flutter up to three times | Space | Hop |
| Grip, or grab the hide from the air | Hold C or Shift | Hold Grip |
| Pause, or resume | P or Escape | The button at the top, and Keep going |
| Turn the sound off or on | M | The button at the top |

- Stop by a tick to peck it. A small one is worth 10. A fat blue one takes tugging, and is worth 30.
- Stop by a lump to rap on its crust, and keep at it until the buffalo strikes there.
- Steps, landings, tugging and rapping all tickle, and the ears and tail are twice as ticklish. A
  spot glows as it itches, until a blow relieves it.
- When the buffalo marks a spot, you can leave, grip, or stay and be launched. A swipe sends you to
  the head, a toss to the rump, a shrug straight up, and a roll onto the upturned belly.
- The buffalo only rolls for a spot if that puts a third of it in the mud. So it rolls for the
  belly, the legs and the back, and never for the ribs or the flank.
- A launched bird snatches the ticks that it passes, for double. Steer down to swoop across the
  hide, and let go to land.
- A fall to the earth costs 3.5 seconds. Being rolled into the mud slows you and stops you from
  fluttering, until 3 seconds after you're out.
- If several fingers are on the picture, the newest one steers.
- Pause and Mute act once for each tap, as that finger lifts, whatever other fingers are down.
- The last tick ends the day early, with 10 points for each second that's left.
- In the pause menu, P resumes just as Escape does, and M leaves the game paused. They all work with
  Shift held, and a key that's held down acts once.
- If C or either Shift is down as you go from the menu back to play, even by Start over, the bird
  grips from the first moment until that key is let go. It doesn't matter when the key went down.
  A day that's begun from the title or the sunset begins with no key held.
- A pause lets go of steering, Hop and every finger, and no key moves the bird, the buffalo or the
  clock until it's over. Leaving the window or the page, even by Back, pauses, and lets go of the
  keys for Grip too.

## Mud

Each spot is bare, wet or crusted. To get at the ticks under a crust, stop by a lump and rap until
the buffalo strikes there. Pacing on the crust works too.

- At dawn Old Dozy has one crusted spot, Thistle two and Thunder three. They're drawn afresh each
  day from the rump, haunch, flank, ribs, withers and shoulder.
- A crust is pale and cracked. A tick under it shows as a lump, and can't be tugged or snatched. It
  still has to be picked for a clean hide, and never keeps the bird from another tick in reach.
- A swipe, shrug or toss cracks the crust off the spot that it was aimed at, and no other, wherever
  the bird is. It leaves wet mud as it was.
- Any roll leaves the back, belly, hind legs and forelegs wet, whatever they were. Wet mud is dark
  and glossy, and its ticks can be taken as usual. It sets into crust 20 seconds of play after the
  latest roll landed, and dries visibly through the last 5. An unfinished tug there is lost.
- The first crack of each spot in a day is worth 50 points. Later cracks of it earn nothing, and nor
  does softening it by a roll. The last tick ends the day, whatever mud is left.
- Within one instant the bird acts, then mud sets, then a blow lands. The day's last instant is
  played out like any other, so a crack that comes with the last tick counts.
- When the bird stops within a beak's reach of a buried tick, the advice says to rap, or to keep at
  it, or to let go if the bird grips. Only a wind-up's warning comes before that.
- Mud on the hide changes nothing about steps, tickles, aim, wind-ups, Grip, launches or muddy
  wings.

## Rapping

- The bird raps while it clings, isn't steered, doesn't hop or grip, and has a buried tick within a
  beak's reach and no tick to tug. It raps at the nearest buried one.
- That tickles the tick's spot just as tugging would, even if the bird stands on another.
- After one second of unbroken rapping at one spot, and while the rap lasts, a buffalo that's calm
  and rested winds up for that spot, without waiting for the itch to reach its patience. It uses the
  move that it would for any itch there. If its patience runs out sooner, it winds up sooner.
- It still aims only at its most irritated spot. So if another spot itches more, the rapped one has
  to catch up first, and it wins a tie.
- The second is counted whatever the buffalo is doing, and a move that's under way goes on as it is.
  The count starts again whenever the bird stops rapping, or raps at another spot. A pause keeps it.
- A rapping bird hammers with its bill, its lump shakes in a pale burst, and there's a soft knock
  unless the sound is off.

## Fingers and the mouse

All of this goes for the mouse too, while its button is down.

- A finger on empty hide or sky steers the bird toward whatever is under it at that moment.
- A finger that's pressed on a tick, or slid onto one, stays with that tick, buried or not, through
  any crack, roll or setting of mud, and though a narrow window scrolls. The bird goes to the tick's
  edge and stops, to tug or rap. To get on or off a leg, the tail or the head, it goes by the
  joints. Once the tick is picked, the finger steers nothing.
- If it was staying with a tick as a launch began, it doesn't steer that flight, and takes the bird
  back to the tick after the landing.
- All of that ends when the finger is lifted, or moves more than 10 pixels to somewhere else.

This is the exact rule for catching and losing a tick:

- A finger is on a tick if it's within 23 of the picture's units of the middle, which is 12 pixels
  at 390x800 and 17 at 1280x720. If it's on several, the nearest counts.
- A finger that's just been pressed is at rest. One that's at rest neither catches a tick nor loses
  one, whatever passes under it.
- It begins to slide when it's more than 5 pixels from where it came to rest, or more than 10 if
  it's staying with a tick. It comes to rest again, right where it is, once 0.3 seconds have gone by
  without its getting more than 5 pixels further.
- At every move of a slide, however small, it takes the tick that it's on. If it's on none, it lets
  go of its tick once it's more than 10 pixels from where it was last on that.

## Zoom

Play always begins and resumes with the whole game in view, and two fingers never zoom during play.
The title, the menu, the sunset card and the map can be enlarged by a pinch. The browser keeps that
zoom, so the game is drawn smaller to fit it, and looks and steers as usual. The next menu or card
is still enlarged, until a pinch anywhere on it zooms back out.

## Out of sight

During play, the left and right sides of the window each count the unpicked ticks, buried or not,
whose middles are beyond them, and show no count for none. From the start of a wind-up until its
blow lands, a side also warns whenever the middle of the buffalo's mark is beyond it. These signs
cover no control or advice, and a finger on one steers as it does anywhere else.

## The map

Each spot is shaded by how clean it is, and every tick has its mark where it bit. A spot's name and
count stand off the hide, at the end of a line from a dot on that spot. So however the ticks were
scattered, no mark, name or count covers another. A spot that ended the day crusted has cracks drawn
over its shading, and the figures have a line for the points from cracks.

In a window that's up to 1200 pixels wide or 544 high, the map has a letter in place of each label,
and a list under it gives the names and counts. Either way, they're in type of at least 11 pixels
without zooming. The card scrolls if it has to.

## The rules that it keeps

These are proved for every instant of play, whatever the player presses. They're claims about
`Game.advance`, which is the only way in which the page can change a game. Times are the game's own.
Distances are in the picture's units, and the bird is about 90 long.

- **The buffalo aims at its most irritated spot.** No spot itches more than the target as the
  wind-up begins. It then keeps that aim, so that it can be dodged.
- **It winds up when it's provoked, and only then.** Once it has rested, two things provoke it. One
  is an itch that has reached its patience. The other is a rap that has lasted a second, on a spot
  that itches as much as any, and then it aims at the rapped spot.
- **Its move can reach that spot.** The tuft or a horn lands on the spot, or the blow flings that
  skin, or a roll puts a third of it under the mud. For the legs, that's a third of the near shin.
  This is proved at one point in the buffalo's stride, and tested at others. Which move it picks is
  only tested: the back gets a shrug, or a roll if the last move was a shrug of the back.
- **It always winds up first,** for at least 0.8 seconds. The blow lands within 2.4 seconds of the
  wind-up's start, unless the day ends.
- **A clinging bird stays on the same patch of skin,** and moves with it, unless it steps or hops,
  or a blow launches it.
- **The hide is the only ground.** No step or landing leaves the bird clinging to a point outside
  the buffalo's outlines. That it begins the day on the hide is only tested.
- **A blow launches a bird that's in its way and doesn't grip,** and no other. In the way means
  clinging to the target, or to the tail in a swipe, the head or an ear in a toss, or anywhere in a
  roll.
- **Steps, landings, tugging and rapping tickle,** and nothing else does. Stepping, tugging and
  rapping each add to an itch at the same rate, and a landing adds as much as 0.32 seconds of them.
  The ears and the tail count double. Only a blow that's aimed at a spot relieves it, and that
  leaves no itch there.
- **Each tick can be collected only once.** No tick appears, moves or comes back.
- **A tick has to be snatched or tugged out.** A launched bird snatches an unburied tick whenever
  one is within 46 units. A bird that clings and doesn't grip tugs at the nearest unburied tick
  within 34 units, which comes out after a long enough unbroken tug. No other bird does either.
- **No tick is collected while its spot is crusted.** A tug that's unfinished when the mud sets is
  lost, even if a blow frees the tick in the same instant.
- **The bird never raps while it has a tick to tug, or while it moves or grips.** A clinging bird
  that's left alone with nothing to tug does rap, at the nearest buried tick within 34 units, even
  in the instant that it lands. A rap's second starts again after any break, or at another spot.
- **Rapping itself never collects a tick, changes the mud or earns a point.** While the bird raps,
  no tick changes. Nor does the score or the mud, except as a blow lands or wet mud sets on time.
- **Any blow that's aimed at a crusted spot leaves it uncrusted.** That the bird can get to each
  spot to provoke one is only tested.
- **Mud changes only by a crack, a roll or setting on time,** and each of those changes the spots
  that the section on mud names.
- **The score is what the collected ticks are worth, and 50 for each different spot cracked.** A
  clean hide adds 10 for each second that's left, counting a part of one as a whole.
- **The day ends when 90 seconds have passed or no tick is left,** and no sooner. Nothing changes
  after that, not even the mud.

These are proved of each finger, or the mouse, as claims about `Pointer`:

- **A finger that's pressed on a tick, or moves on one in a slide, takes a tick that it's on.** It
  never takes one that it isn't on.
- **A resting finger neither catches a tick nor loses one,** until it's more than 5 pixels from
  where it came to rest, or 10 if it has a tick.
- **A finger steers nothing once its tick is picked,** nor in a launch that began after it came to
  that tick.

The proofs take some things from the code on trust, and those are only tested:

- which spot a patch of skin belongs to, and whether a point is inside an outline
- which pose goes with each moment of a move, and where a pose puts a patch
- each buffalo's patience and rest, and how long each kind of tick takes to tug out
- which controls count as staying put

They say nothing about a call that panics. An overflow, or a day's scatter that finds no room on a
spot, is checked for at run time.

Everything else is only tested too:

- **The controls and pausing.** That includes that a pause stops the clock and keeps a rap's count.
  So it's proved that no blow launches a gripping bird, but only tested that a held key still grips
  after a pause, with C and the left Shift.
- **The rest of what a finger does:** which point is under it, how long a slide lasts, when it lets
  go, and that it brings the bird to its tick. That a bird never falls while a still finger is on a
  tick is tested on generated days, on all three buffaloes.
- **Zoom, Back and Forward, and taps with other fingers down.** These are tested in Chromium with
  emulated touch, and not on a real phone.
- **How the bird gets about:** how far a step goes, flight, where a launch lands, falls and muddy
  wings.
- **How a day begins:** where the ticks are, and which spots are crusted.
- **All that's shown, sounded or saved.** That includes that the bird is drawn where it is, that a
  wind-up can be seen even on a page that stalls, the advice, the signs, the figures, the map and
  the best scores. The map's labels are measured in Chromium, against every place where a tick could
  bite.

That a day can be won is tested too. A scripted player with only the arrows and Grip cleans all
three buffaloes on 200 generated days, both by pacing on crusts and by waiting by lumps. It may try
16 routes, or 64 on Thunder, where about seven in ten run out of time. On Thistle, its first route
wins at least as many of 100 days by waiting as by pacing. Another test cleans Old Dozy through the
page. Nothing checks how hard people find it, or how the sounds sound.

## Known limits

These are known, and haven't been fixed.

- In a small window, such as 390x664, the advice can hide a launched bird.
- Taps on Hop or Grip past the day's end can hit a button of the sunset card, and lose the map.
- A finger can't mute during a pause, and trying resumes play in a wide window. The menu's buttons
  need other fingers lifted.
- While a tooltip shows, Escape only closes that. P doesn't pause on a Russian layout.
- The advice for a rap on the back promises a crack even when a roll is coming.
- A still finger may need Grip to get the bird to the tail or the far ear.
- The map's labels and key can't be read in a dark high-contrast theme. Its letters are under 11
  pixels in small, wide windows, such as 667x331.
- Unmuting in one tab can leave another silent.

## The code

- `site/src/rules/` has the game, with no vars or views. Start at `game.stet`. The bird's place is a
  `Patch`, which is a part of the buffalo and a point on that part, and a `Pose` says where that is.
  `laws.stet` spells out what the claims mean, and `reach.stet` measures what each move reaches.
  No play depends on those two, so keep them apart from the code that they judge. `pointer.stet`
  has a finger's rules, and `route.stet` the way to its tick.
- `site/src/art/` draws. It uses the same outlines and transforms that the bird stands on. The
  shapes of mud are worked out from those at build time, in `daub.stet`.
- `site/src/play.stet` runs the frames, `input.stet` reads the player, `viewport.stet` follows the
  browser's zoom, and the rest are the screens.
- `test/` has scripts that drive Chromium itself, for a pinch and for Back and Forward.

It uses Stet's look, icons, dialog, tooltips, shortcuts and zoomable. The keys for play don't go
through shortcuts, which reports presses and not what's held. The warnings aren't toasts, since each
has to last exactly as long as its wind-up. The day's figures and the map's key are short lists and
not tables, with nothing to sort or filter, so there's no data_table. Fingers on the picture don't go
through gestures, which joins them into one drag or pinch, where here each one steers by itself.
