# Reviews

## 2027-01-09, at 0ae8d8b

**Tried in Chromium:** keys pressed during a drag by the mouse, the mouse moved during a drag by the keys, a release over the toolbar, the wheel and a hidden tab in mid-drag, Undo twice, Undo behind a dialog and while the GPU was away, and a pinch after a slip on a phone. Long zigzags of all four tools, one until the bundles ran out, were undone exactly while paused.

**Tried on the rules alone:** 400 random drags in another bay, on and off the map and with empty and full stores, most of them undone at once. Also raking and mowing undone up to a tide later, and 220 days with no tool. No proved rule failed, and nothing panicked.

### Bugs

Both start in the first bay, paused as the game opens, with the Sickle in hand. The window is 960 by 600, and places are in its pixels. Without the stray key or nudge, Undo takes either drag wholly back, and leaves 2,500 bundles.

**1. Space or Enter during a drag by the mouse leaves most of the drag beyond Undo, and the notice says that it was all undone.**

- Input: press at (312.5, 102.5), move to (392.5, 102.5), tap Space with the button still down, move to (412.5, 102.5) and release. The store reads 2,586. Press Ctrl+Z.
- Right answer: all the reeds stand again, and the store reads 2,500. README.md and the ticket say that Undo takes back a drag "from press to release", and the tool wasn't changed.
- What it did: only the reeds mown after Space came back, and the store read 2,568. The notice said "Undid Sickle: 18 bundles repaid. That was the whole drag." Undo was then dimmed, so the first four fifths of the line stay mown.
- Enter does the same. Shift+Right in its place leaves 2,578.

**2. A drag by the keys is cut in two while Shift is still held, with the same loss and the same notice.**

- Input: point at (312.5, 102.5), focus the map, hold Shift and press Right eight times. Nudge the mouse by one pixel, press Down twice, and let Shift go. The store reads 2,570. Press Ctrl+Z.
- Right answer: 2,500. README.md says that "a drag by the keys lasts while Shift is held".
- What it did: the ring jumped back to the mouse and mowed on from there. Undo took back only that part and left 2,568, saying "2 bundles repaid. That was the whole drag."
- With no mouse move, Enter after the eighth Right and then two more Rights also splits it. Undo leaves 2,568 of 2,586.

### For the owner to decide

- **A raking can't be wholly undone unless the game is paused,** though the ticket says "paused or not". README.md gives this as a limit. The 39 cells of case 3, undone after one second of play, got 43% of their mud back and 20 bundles. Even a quarter of a second gave 78% and 32.
- **Undo fills part of a raked hole without refunding it.** The same raking on Day 1 at 13:30, undone two seconds later, put some mud back in all 39 cells, 24% in all, and refunded 3 bundles. The ticket says that what isn't refunded "stays as it is".
- **Changing the tool in mid-drag loses the Undo of what came before,** as README.md says. Mow, press 1 before letting go, and the rest of the drag plants reeds. Undo pulls those, says "That was the whole drag", and the mowing stays.
- **A pinch can use up the Undo of a slip.** On a phone, if the first finger slides 16 pixels before the second lands, it makes a drag of its own, and Undo takes back only that. A slide of 6 pixels did no harm.
- **On a phone, Undo's notice covers the top half of Play, Hurry, New bay, Help, Chart and House** for five seconds. README.md doesn't list this.
