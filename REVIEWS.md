# Reviews

## 2027-01-09, at 7def2c1

Four bugs, all in the controls. None was found in the rules of play, the score or the saved bests.

### What was tried

The built page was played in headless Chromium, with keys, a mouse and emulated touch. No real phone
was used, and nobody listened to the sound.

- 18 days of random keys, on all three buffaloes, in three windows, at 14 to 144 frames a second.
  Each frame was checked for a bird that slipped, a launch without a wind-up or through Grip, a tick
  that came back or came through a crust, a rap with a key down, and the counts at the sides. The
  figures and the map's marks were checked at sunset.
- A finger held on a lump on the body or a leg, 72 times, at 1280x720 and 390x800. Each time the
  bird rapped and the crust went.
- Storage that's full, blocked or cut short, two tabs that each set a best, and dark mode.
- On the rules alone, 20,000 scatters for Thunder, which all had 54 ticks, and over 8,000 launches
  of a bird that didn't steer, of which none ended in a fall.

### Bugs, worst first

1. **A finger that's slid onto a lump often doesn't stay with it.** README.md says that one that's
   "slid onto" a lump stays with it, until it has moved more than 10 pixels. So in both of these the
   bird should go to the lump and rap. Both were at 390x800 on Old Dozy, with a lump of the rump
   about 125 pixels left of the bird, and a slide straight down, a pixel at a time.
   - Press 45 to 48 pixels above the lump's middle, and stop 5 pixels above it, which is on the
     drawn lump. The bird never raps, and runs past it and onto the tail. A mouse misses too. From
     40 to 44 pixels, or 49 or 50, the same slide works, so it's 4 starts in 11.
   - Press 42 or 43 pixels above, and slide to the very middle. After 1.2 seconds, let the finger
     slip 2 pixels further. The bird gives up the lump, and runs to the edge of the rump.
2. **Pause can't be tapped while another finger is down.** At 390x800, hold Grip or steer with one
   finger, and tap Pause with another. It should pause: README.md gives that button as a finger's
   way to do so, and says that a pause lets go of every finger. Nothing happens, and the day runs
   on. With no other finger down, the same tap pauses.
3. **Escape doesn't pause while a tooltip shows.** During play, click Mute and leave the mouse on
   it. Steer with the arrows, wait a few seconds, and press Escape. It should pause, as README.md
   says and as P does. It only closes the tooltip, and the daylight went on from 84 seconds to 81.
   A second Escape pauses. It also happens if you click Pause, leave the mouse there, resume with
   Escape, and press Escape again a second later.
4. **A finger goes back to its lump when the mud sets again.** This needs a finger that's held still
   for 20 seconds, so it's rare. At 390x800, hold one on the belly's lump, and hold C through the
   roll, so that the tick stays unpicked. Move the bird away with the arrows, and keep the finger
   where it is. README.md says that it "steers as usual again once the crust is gone". It does until
   the belly sets. Then the bird returns to the old lump and raps, though the finger is about 85
   pixels to the right of that.

### For the owner to decide

- **On a phone, keeping a finger on a lump often ends in a fall.** The advice says to keep at it.
  But once the crust cracks, the still finger steers the launched bird sideways, and as the view
  follows, the bird never catches up with it. With the finger left down, the bird fell within 3.5
  seconds of the crack on 11 days of 24 at 390x800, and on none of 24 at 1280x720. README.md does
  say that the finger steers as usual by then. Should it stay with the freed tick instead?
- **On a phone, a still finger on an unburied tick doesn't stop the bird there.** At 390x800, with a
  finger on the belly's fat tick, the bird ran past it without picking it on 6 days of 6. README.md
  says to "press and hold where you want to go", and only a lump keeps a finger.
- **The advice can promise a crack that doesn't come.** After a roll, provoke a shrug of the wet
  back, let the mud set, and rap there. It says "Keep at it until the buffalo cracks the crust", but
  the buffalo rolls. That earns no 50 points, and wets the belly and legs again. The ticket's words
  are followed.
- **A rap can wait for a worse itch,** which is README.md's open question. Over 300 days of a
  scripted player on Old Dozy, 281 wind-ups began during a rap of a second or more. Of those, 26 had
  waited for an itch to catch up, by at most 0.86 seconds, and 51 were for another spot that was
  past the buffalo's patience. On Thistle it was 12 and 39 of 245, by at most 0.38 seconds.
- **P doesn't pause on a Russian layout,** where that key types "з". The keys for play go by their
  place on the keyboard, and Escape still pauses.

## 2027-01-09, a second review, at ddc4237

Four more bugs, all where the page meets the browser. None was found in the rules of play or the
score. The code hasn't changed since the review above, so its findings are still open.

### What was tried

The built page was driven in headless Chromium. Touch and the display settings were emulated, and
tones were counted and not heard. No real phone was used.

- Pinching on the title, the menu, the map and the sunset card, and Back and Forward during a day.
- Windows from 426x240 to 3840x950, large text, high contrast and reduced motion.
- Double clicks on Pause and the menu's buttons, a mouse that's let go over a button or outside the
  window, Caps Lock, every screen by the keyboard alone, and 15 minutes of game time on the title.
- On the rules alone, 2,074 unsteered launches, of which all but 3 landed where README.md says, and
  those on the next spot. Also a hop from each spot at each tenth of a second of a roll, and 800
  returns from a fall with a roll at different moments, of which none fell again.

### Bugs, worst first

1. **On a phone, a pinch before play leaves the day zoomed in, with no way out.** At 390x800, at
   sunset, spread two fingers on the list under the map, to about 1.3 times. Scroll down, and tap
   Another day. The whole game should be in view, or a pinch should bring it back, as it does on the
   card. But the day begins zoomed in, with the clock, the advice, Mute and Pause off the screen.
   Pinching, dragging and double-tapping the picture don't move the view. So the player can't pause
   or read a warning, and the clock runs. A pinch on the title or in the pause menu does the same.
2. **Back and then Forward doesn't pause, and leaves keys stuck down.** Come to the game from
   another page, and begin a day. Hold the left arrow, go Back, let go, and go Forward. README.md
   says that leaving the window pauses and lets go, as opening another tab does. But play goes on at
   once with no menu, and the bird runs onto the tail with no key down. With C in place of the
   arrow, the bird grips and can't be steered, even after a pause, until C is pressed again. With no
   key held, it still doesn't pause. No daylight is lost while the page is away.
3. **In a dark high-contrast theme, the map's names and counts can't be read.** At 1280x720, with
   `forced-colors: active` and a dark scheme, end a day. The names should be readable, as the rest
   of the card's text is. But the card turns black, and the fifteen labels and their lines stay
   nearly black, at a contrast of about 1.4 to 1. The key's three shades become three empty boxes.
4. **Turning the sound on in one tab leaves another silent, though it shows the sound as on.** Mute,
   begin a day, and pause. Unmute in a second tab, go back to the first, resume and hop. Its button
   now shows the sound as on, so the hop should chirp. No tone is played. Pressing M twice mends it.

### For the owner to decide

- **A finger can't mute during a pause, and trying may resume the game.** At 1280x720 and 800x360,
  Mute shows dimmed beside the menu. Pressing it closes the menu and starts the clock, and the sound
  stays on. At 390x800 the menu covers it. Only M works there. Should the menu have a Mute button?
- **In a small window, the advice hides the bird.** At 390x664, "Launched!" covers it for 0.46
  seconds of a shrug's 1.4-second flight, just as the player is told to steer. At 800x280, "Muddy
  wings" covers it for at least 1.6 seconds of a roll. At 800x360 it covers part of the
  bird. The opening advice covers most of it at 568x270, and all of it at 390x664 with the browser's
  text at 24 pixels. A launched bird wasn't hidden at 390x800 or 1280x720.
- **Tapping Hop past the day's end throws the map away.** At 390x800, Choose a buffalo appears just
  where Hop and Grip were, 1.4 seconds after they go. One more tap there goes to the title, and the
  map can't be got back. Held sideways, it's under Grip.
- **The map is tiny in a small, wide window.** Its letters are 10 pixels at 667x331, 7 at 568x320
  and 4.5 at 500x450, where the whole map is 127 pixels wide. The list keeps its size, so the names
  and counts can be read, but matching them to the map takes zooming.
