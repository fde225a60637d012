# Reviews

## 2027-01-09, at 69c4baf

I found one small bug, and none in the sand, the stones or the scores. Windows are 768 by 432 unless
another is given, and rolls are (column, row).

### The bug

**After aiming with the mouse, Space still presses a button that you tabbed to, and can discard the
game.** On First Slip, roll from (93, 27) and let it settle. Tab to Start over, but don't press it.
Move the mouse to (178, 20), wait three seconds for the spider to walk there, and press Space.

- **Right answer:** a second roll, from (178, 20). README.md says "Space presses a button that
  you've tabbed to, until you aim again", and aiming with an arrow key does have that effect.
- **What it did:** it started over. "2 of 4 bare" and "1 roll" became "0 of 4 bare" and "0 rolls".

### For the owner to decide

1. **Should the spider help with a game of 12 rolls or more?** It doesn't try, and neither README.md
   nor the help says so. On First Slip, roll from (93, 27) and then 11 times from (220, 70), and
   press W. It makes no roll, and three seconds later it's on The Gullies. P then discards your game
   for that dune. Play on was asked for by a player who's stuck, and so may well have that many.
2. **Should playing on throw away a win of your own?** On One Blow, with Hurry on, roll from
   (77, 22), and press W when the hint says to wait. Your slide clears the dune while you watch. P
   two seconds later sets a best of 1. P six seconds later gives you The Long Wall, and One Blow has
   no best. That follows the ticket, but nothing warns you.
3. **Should a token roll turn the spider's win into your best score?** This is README.md's open
   question. On First Slip, watch until it reads "4 of 4 bare" during the spider's fourth slide,
   press P, and roll from (250, 100), far from any stone. That saves a best of 5. An earlier ticket
   had "Every best score comes from rolls of my own that clear that dune from its start".
4. **Should watching change how your sand looks?** On First Slip, roll from (93, 27), let it settle,
   and press W twice. The smooth heap at the foot is now rippled, like a drift. No grain has moved.
5. **Should panels keep off the stones in sizes that aren't checked?** I tried 16 more, and two
   fail. At 600 by 600, the toolbar covers the stone at (209, 40) on Seven Sleepers, and the slope
   above it. At 320 by 480, the score overlaps a stone on The Gullies and one on The Long Wall.

### What else I tried, and found right

- **The proved rules, on the page, on all nine dunes:** a roll at the very edge, the total during a
  slide, Take back during one, losing the GPU while watching, and P twice followed by Z, W, P and Z.
- **Long games, without the page:** 300 random rolls on each dune, and 180 games that began with six
  random rolls. Every slide ended within 25 seconds, and the spider's way of choosing rolls won
  every game that was left, so I found no position that can't be won.
- **Best scores:** two tabs winning different dunes at once, saved text that's cut short, and full
  storage. That shows a notice, which lies over the result and Next dune.
- **Input:** a second press while the spider is on its way, a right click, a press dragged onto a
  button, Caps Lock, and 150 random steps. A double click on Close doesn't reach Play on from here,
  which lies under it, and one on Play on from here doesn't reach Next dune.
- **A mark's number,** worked out for every cell that can be pressed, on each dune, in eight sizes.
  It's always in the window. At 390 by 844, one at the very foot of the face is under the toolbar.

I didn't try a pen, a real GPU or any browser but Chromium, or listen to the sound.
