# Reviews

## 2027-01-09, at 69c4baf

I found one small bug, and none in the sand, the stones or the scores. Windows are 768 by 432 unless
another is given, and rolls are (column, row).

### The bug

**After aiming with the mouse, Space still presses a button that you tabbed to, and can discard the
game.** On First Slip, roll from (93, 27) and let it settle. Tab to Start over, but don't press it.
Move the mouse to (178, 20), wait three seconds for the spider to walk there, and press Space.

- **Right answer:** a second roll, from (178, 20). README.md says "Space presses a button that
  you've tabbed to, until you aim again", and aiming with an arrow key does have that effect.
- **What it did:** it started over. "2 of 4 bare" and "1 roll" became "0 of 4 bare" and "0 rolls".

### For the owner to decide

1. **Should the spider help with a game of 12 rolls or more?** It doesn't try, and neither README.md
   nor the help says so. On First Slip, roll from (93, 27) and then 11 times from (220, 70), and
   press W. It makes no roll, and three seconds later it's on The Gullies. P then discards your game
   for that dune. Play on was asked for by a player who's stuck, and so may well have that many.
2. **Should playing on throw away a win of your own?** On One Blow, with Hurry on, roll from
   (77, 22), and press W when the hint says to wait. Your slide clears the dune while you watch. P
   two seconds later sets a best of 1. P six seconds later gives you The Long Wall, and One Blow has
   no best. That follows the ticket, but nothing warns you.
3. **Should a token roll turn the spider's win into your best score?** This is README.md's open
   question. On First Slip, watch until it reads "4 of 4 bare" during the spider's fourth slide,
   press P, and roll from (250, 100), far from any stone. That saves a best of 5. An earlier ticket
   had "Every best score comes from rolls of my own that clear that dune from its start".
4. **Should watching change how your sand looks?** On First Slip, roll from (93, 27), let it settle,
   and press W twice. The smooth heap at the foot is now rippled, like a drift. No grain has moved.
5. **Should panels keep off the stones in sizes that aren't checked?** I tried 16 more, and two
   fail. At 600 by 600, the toolbar covers the stone at (209, 40) on Seven Sleepers, and the slope
   above it. At 320 by 480, the score overlaps a stone on The Gullies and one on The Long Wall.

### What else I tried, and found right

- **The proved rules, on the page, on all nine dunes:** a roll at the very edge, the total during a
  slide, Take back during one, losing the GPU while watching, and P twice followed by Z, W, P and Z.
- **Long games, without the page:** 300 random rolls on each dune, and 180 games that began with six
  random rolls. Every slide ended within 25 seconds, and the spider's way of choosing rolls won
  every game that was left, so I found no position that can't be won.
- **Best scores:** two tabs winning different dunes at once, saved text that's cut short, and full
  storage. That shows a notice, which lies over the result and Next dune.
- **Input:** a second press while the spider is on its way, a right click, a press dragged onto a
  button, Caps Lock, and 150 random steps. A double click on Close doesn't reach Play on from here,
  which lies under it, and one on Play on from here doesn't reach Next dune.
- **A mark's number,** worked out for every cell that can be pressed, on each dune, in eight sizes.
  It's always in the window. At 390 by 844, one at the very foot of the face is under the toolbar.

I didn't try a pen, a real GPU or any browser but Chromium, or listen to the sound.

## 2027-01-09, a second review, at c270818

I looked where the first review didn't: mostly at the built page in Chromium, driven by its own
touch, mouse and key events. I found three bugs, all in input, and none in the sand, the stones or
the scores. The phone is Chromium's emulation of one. Other windows are 768 by 432 unless given.

### The bugs

1. **On a phone, zooming in on a dialog leaves the game zoomed in, with no way back out.** At 390 by
   844, tap Choose a dune, spread two fingers in the middle of the list to zoom to about 1.7 times,
   and tap One Blow. It's the same at 375 by 553, and the help can be zoomed too.
   - **Right answer:** the whole dune and its buttons can be reached again, as by pinching back
     out. A phone has no keys, so the buttons are the only way to take back, start over or go on.
   - **What it did:** it showed only the middle of the dune. The toolbar and the hint, where Next
     dune would appear, were off the screen, as was nearly all of the score. Pinching did nothing,
     and dragging to look around cost a roll. A reload discarded the game, and was still zoomed in.
2. **A pinch costs a roll if one of its fingers comes down on a button.** At 390 by 844, on a new
   First Slip, put one finger on Start over, at pixel (357, 121), and another on the slope, at
   (150, 330). Draw each 60 pixels across and 60 up or down toward the other, and lift both. Either
   may land first, and Hurry does the same.
   - **Right answer:** "0 rolls". README.md says that pinching costs none, and with the first finger
     just beside the button, at (386, 121), it doesn't.
   - **What it did:** "1 roll".
3. **After you back out of Next dune, Space presses it.** Win First Slip from (93, 27) and
   (178, 20). Press the mouse on Next dune, slide off it and let go. Aim at (220, 70), wait three
   seconds, and press Space. It's like the first review's bug, but needs no Tab.
   - **Right answer:** a third roll. README.md gives Space only to "a button that you've tabbed to",
     and there's a test that backing out of Play on from here leaves Space alone.
   - **What it did:** it went to The Gullies, which discarded the won game and its rolls.

### For the owner to decide

1. **Should Start over keep the mouse's aim?** On First Slip, click (93, 27), let it settle, and
   press R and then Space without moving the mouse. The crosshair is still on (93, 27), but the roll
   is made from (128, 32), where the spider stands.
2. **Should a very wide window show slope that can't be played?** At 1600 by 450, the shape of a
   32:9 monitor, about a fifth of the window on each side is a mirror image, with no visible edge.
   One Blow's roll from (77, 22) also leaves a scar at the far left, across sand that hasn't moved,
   so it looks as if nothing struck it. On First Slip, a click at pixel (100, 150) rolls from 259
   pixels to its right.

### What else I tried, and found right

- **Near misses:** taps from 2 to 11 pixels beside Start over, with fingertips up to 40 pixels wide,
  neither press it nor roll. A pen rolls on the slope, and doesn't just below the toolbar.
- **Dialogs and tooltips:** a double click or tap on Choose a dune picks no dune, in eight sizes, and
  nor does holding Enter. A double click outside the help doesn't reach Start over. A tooltip doesn't
  block the next button, or outlast its own. Ctrl+Z, Alt+R and Meta+P leave the game alone.
- **A long run:** four minutes of the spider's hurried play, and then 970 random clicks, keys and
  resizes. There was no error, each of the nine dunes kept its total, and the script's memory stayed
  level. A game also outlasts going to another page and back, and windows from 1 by 1 to 7680 by 4320.
- **The picture** at dusk, at night and in forced colors. The result, with or without the line about
  the spider's roll, overlaps no panel in nine sizes, with a mouse or a touch screen.

I didn't try a real phone, a real GPU or any browser but Chromium, or listen to the sound.
