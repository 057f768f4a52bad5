# Reviews

The bugs that these two reviews found have been fixed, and so has the notice that covered a phone's buttons. The owner has settled their other questions as the game plays, and README.md has the results.

## 2027-01-09, at 0ae8d8b

**Tried in Chromium:** keys pressed during a drag by the mouse, the mouse moved during a drag by the keys, a release over the toolbar, the wheel and a hidden tab in mid-drag, Undo twice, Undo behind a dialog and while the GPU was away, and a pinch after a slip on a phone. Long zigzags of all four tools, one until the bundles ran out, were undone exactly while paused.

**Tried on the rules alone:** 400 random drags in another bay, on and off the map and with empty and full stores, most of them undone at once. Also raking and mowing undone up to a tide later, and 220 days with no tool. No proved rule failed, and nothing panicked.

### Bugs

Both start in the first bay, paused as the game opens, with the Sickle in hand. The window is 960 by 600, and places are in its pixels. Without the stray key or nudge, Undo takes either drag wholly back, and leaves 2,500 bundles.

**1. Space or Enter during a drag by the mouse leaves most of the drag beyond Undo, and the notice says that it was all undone.**

- Input: press at (312.5, 102.5), move to (392.5, 102.5), tap Space with the button still down, move to (412.5, 102.5) and release. The store reads 2,586. Press Ctrl+Z.
- Right answer: all the reeds stand again, and the store reads 2,500. README.md and the ticket say that Undo takes back a drag "from press to release", and the tool wasn't changed.
- What it did: only the reeds mown after Space came back, and the store read 2,568. The notice said "Undid Sickle: 18 bundles repaid. That was the whole drag." Undo was then dimmed, so the first four fifths of the line stay mown.
- Enter does the same. Shift+Right in its place leaves 2,578.

**2. A drag by the keys is cut in two while Shift is still held, with the same loss and the same notice.**

- Input: point at (312.5, 102.5), focus the map, hold Shift and press Right eight times. Nudge the mouse by one pixel, press Down twice, and let Shift go. The store reads 2,570. Press Ctrl+Z.
- Right answer: 2,500. README.md says that "a drag by the keys lasts while Shift is held".
- What it did: the ring jumped back to the mouse and mowed on from there. Undo took back only that part and left 2,568, saying "2 bundles repaid. That was the whole drag."
- With no mouse move, Enter after the eighth Right and then two more Rights also splits it. Undo leaves 2,568 of 2,586.

### For the owner to decide

- **A raking can't be wholly undone unless the game is paused,** though the ticket says "paused or not". README.md gives this as a limit. The 39 cells of case 3, undone after one second of play, got 43% of their mud back and 20 bundles. Even a quarter of a second gave 78% and 32.
- **Undo fills part of a raked hole without refunding it.** The same raking on Day 1 at 13:30, undone two seconds later, put some mud back in all 39 cells, 24% in all, and refunded 3 bundles. The ticket says that what isn't refunded "stays as it is".
- **Changing the tool in mid-drag loses the Undo of what came before,** as README.md says. Mow, press 1 before letting go, and the rest of the drag plants reeds. Undo pulls those, says "That was the whole drag", and the mowing stays.
- **A pinch can use up the Undo of a slip.** On a phone, if the first finger slides 16 pixels before the second lands, it makes a drag of its own, and Undo takes back only that. A slide of 6 pixels did no harm.
- **On a phone, Undo's notice covers the top half of Play, Hurry, New bay, Help, Chart and House** for five seconds. README.md doesn't list this.

## 2027-01-09, a second review, at 5208591

The review above was mostly of Undo. Its two bugs are still open.

**Tried in Chromium, on the built site:** input while the page loads, the help opened in mid-drag, two mouse buttons at once, held keys, typing in the list of houses, pinches on and off the map, 33 sizes of window, 40 new bays in a row, and 140 days with a chart on and a house picked. Nothing panicked, and memory stayed level. Touch was Chromium's emulation, and not a real phone's.

**Tried on the rules alone:** six days in each of 14 other bays, 1,500 shaky rings of screens, and six days of raking down to the rock among 1,164 screens. No ring had a gap, each was wholly undone, the ledger balanced, and the pilot always found a way.

### Bugs

All are in the first bay, as the game opens. Places are in the window's pixels.

**1. On a phone, a pinch on the toolbar or a dialog can leave every button off the screen, with no way back by finger.**

- Input: on a screen of 390 by 800, tap New bay. Spread two fingers about the middle of the dialog, from 140 pixels apart to 308, and tap Cancel.
- Right answer: the buttons can still be reached. The game is meant to be played by finger, and a reload loses the marsh.
- What it did: the whole page stayed enlarged 1.8 times, and only a part of the map showed, with no tool, Undo or Pause. Pinching in didn't bring the page back.
- The same pinch in the help, to read it, left the same view once Escape had closed it. So did that pinch on the toolbar, at (195, 745), and then a swipe of 300 pixels down from the toolbar. After the help, a double tap didn't bring the page back either, and a swipe to find the toolbar planted 426 bundles' worth of reeds.

**2. A press that begins while the page is loading plants a belt of reeds across half the bay.**

- Input: in a window of 960 by 600, open the page. Half a second later, before the map shows, press at (400, 200). Release there once it shows.
- Right answer: one dab under the pointer, or nothing. The pointer never moved.
- What it did: it planted a belt from the pointer to the east shore, past Teal and Egret, and the store fell from 2,500 to 1,987. With a move of 20 pixels before the release it cost 510 bundles, where that drag in the loaded page costs 55.
- A finger at (160, 360) on a phone cost 514. The page took 0.75 seconds to load, or 2.5 with the processor slowed four times. Undo takes the belt back, if the player knows to use it.

**3. On a small phone held sideways, the card covers its own house and the readout.**

- Input: in a window of 568 by 320, pick Heron or Curlew from the list. Then turn on Water.
- Right answer: the house and the readout can be seen. README.md says that a card that would cover its house changes places with the legend, and the charts' ticket that "it all fits a phone, and the card doesn't cover its house".
- What it did: the card lay over the house, with or without a chart. The legend and the readout were drawn under the card, where they couldn't be read.
- Heron is covered at 600 by 400 too. At 640 by 280 and 667 by 331, no card covered its house.

### For the owner to decide

- **The legend can cover the picked house.** At 375 by 553, with a chart on, Bittern and its ring are under it, and so is Snipe. At 800 by 600, Bittern is.
- **A tool works through the card and the legend,** on cells that they hide. At 960 by 600 with the Sickle, a click on Bittern's card at (740, 115) mowed 14 bundles' worth.
- **Space uses the tool, though README.md and the help name only Enter.** Someone who slips and then presses Space to pause has made a new drag. After the mowing of case 2, Space and Undo left 2,586 bundles, and the slip stayed.
- **A double click on "Start again" uses the tool in the new bay.** It planted 32 bundles' worth.
- **On a phone, a tap with Screen that slides 7 pixels sets two screens,** for 24 bundles. One that slides 4 sets one.
- **A held P flips between Pause and Play** at each repeat of the key.
