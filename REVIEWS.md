# Reviews

## 2027-01-09, at 7def2c1

Four bugs, all in the controls. None was found in the rules of play, the score or the saved bests.

### What was tried

The built page was played in headless Chromium, with keys, a mouse and emulated touch. No real phone
was used, and nobody listened to the sound.

- 18 days of random keys, on all three buffaloes, in three windows, at 14 to 144 frames a second.
  Each frame was checked for a bird that slipped, a launch without a wind-up or through Grip, a tick
  that came back or came through a crust, a rap with a key down, and the counts at the sides. The
  figures and the map's marks were checked at sunset.
- A finger held on a lump on the body or a leg, 72 times, at 1280x720 and 390x800. Each time the
  bird rapped and the crust went.
- Storage that's full, blocked or cut short, two tabs that each set a best, and dark mode.
- On the rules alone, 20,000 scatters for Thunder, which all had 54 ticks, and over 8,000 launches
  of a bird that didn't steer, of which none ended in a fall.

### Bugs, worst first

1. **A finger that's slid onto a lump often doesn't stay with it.** README.md says that one that's
   "slid onto" a lump stays with it, until it has moved more than 10 pixels. So in both of these the
   bird should go to the lump and rap. Both were at 390x800 on Old Dozy, with a lump of the rump
   about 125 pixels left of the bird, and a slide straight down, a pixel at a time.
   - Press 45 to 48 pixels above the lump's middle, and stop 5 pixels above it, which is on the
     drawn lump. The bird never raps, and runs past it and onto the tail. A mouse misses too. From
     40 to 44 pixels, or 49 or 50, the same slide works, so it's 4 starts in 11.
   - Press 42 or 43 pixels above, and slide to the very middle. After 1.2 seconds, let the finger
     slip 2 pixels further. The bird gives up the lump, and runs to the edge of the rump.
2. **Pause can't be tapped while another finger is down.** At 390x800, hold Grip or steer with one
   finger, and tap Pause with another. It should pause: README.md gives that button as a finger's
   way to do so, and says that a pause lets go of every finger. Nothing happens, and the day runs
   on. With no other finger down, the same tap pauses.
3. **Escape doesn't pause while a tooltip shows.** During play, click Mute and leave the mouse on
   it. Steer with the arrows, wait a few seconds, and press Escape. It should pause, as README.md
   says and as P does. It only closes the tooltip, and the daylight went on from 84 seconds to 81.
   A second Escape pauses. It also happens if you click Pause, leave the mouse there, resume with
   Escape, and press Escape again a second later.
4. **A finger goes back to its lump when the mud sets again.** This needs a finger that's held still
   for 20 seconds, so it's rare. At 390x800, hold one on the belly's lump, and hold C through the
   roll, so that the tick stays unpicked. Move the bird away with the arrows, and keep the finger
   where it is. README.md says that it "steers as usual again once the crust is gone". It does until
   the belly sets. Then the bird returns to the old lump and raps, though the finger is about 85
   pixels to the right of that.

### For the owner to decide

- **On a phone, keeping a finger on a lump often ends in a fall.** The advice says to keep at it.
  But once the crust cracks, the still finger steers the launched bird sideways, and as the view
  follows, the bird never catches up with it. With the finger left down, the bird fell within 3.5
  seconds of the crack on 11 days of 24 at 390x800, and on none of 24 at 1280x720. README.md does
  say that the finger steers as usual by then. Should it stay with the freed tick instead?
- **On a phone, a still finger on an unburied tick doesn't stop the bird there.** At 390x800, with a
  finger on the belly's fat tick, the bird ran past it without picking it on 6 days of 6. README.md
  says to "press and hold where you want to go", and only a lump keeps a finger.
- **The advice can promise a crack that doesn't come.** After a roll, provoke a shrug of the wet
  back, let the mud set, and rap there. It says "Keep at it until the buffalo cracks the crust", but
  the buffalo rolls. That earns no 50 points, and wets the belly and legs again. The ticket's words
  are followed.
- **A rap can wait for a worse itch,** which is README.md's open question. Over 300 days of a
  scripted player on Old Dozy, 281 wind-ups began during a rap of a second or more. Of those, 26 had
  waited for an itch to catch up, by at most 0.86 seconds, and 51 were for another spot that was
  past the buffalo's patience. On Thistle it was 12 and 39 of 245, by at most 0.38 seconds.
- **P doesn't pause on a Russian layout,** where that key types "з". The keys for play go by their
  place on the keyboard, and Escape still pauses.
