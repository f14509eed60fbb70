# Reviews

## 2027-01-08, at commit 0932b23

One bug, which is in what the player sees. I found none in the rules or in the saving.

### The bug: the crab can walk out of the window, and the view doesn't follow

- **Input.** Choose Zigzag. Go 17 right and 19 left, which makes two rows, and then go 10 more left.
- **The right answer.** The crab stays in sight. It's on the level's own ground and still in play, with
  the bleach coming, and a player can't steer what they can't see.
- **What it did.** No part of the crab is on the screen, at 1280 × 720 or on a phone 390 × 800. The
  gauge reads 55 + 165 = 220 and the try goes on. The crab is back in view if you walk right.
- **A gold tug leads there too.** In Zigzag, go 17 right and 15 left, and tug. The button says "safe",
  and the crab lands past the left edge, with just its claw and ball showing.
- **So does a leaning fold, on the right.** In Binding Off, go 2 right, make five rows, go 13 left, hook
  and go 24 right. Make eleven rows, with a marker next to the right pin in each of the first three,
  and go 38 left. At 687 + 73 = 760 the crab and the tip of its fold are off the screen at 1280 × 720.

### For the owner to decide

1. **A pin counts as rock if the crab comes to it along the rock.** In Over the Top, go 6 right and make
   three rows, and Tug is gold. Step right and then left. The crab is on the same pin with the same
   yarn, but Tug is unlit and there's no ghost until it steps onto the fold.
2. **A small phone held sideways hides the goal.** At 667 × 375, after four rows in Casting On, the shelf,
   the pearl and the cool water are behind the gauge and the toolbar. It's fine at 844 × 390.
3. **The page from before the tight ball wipes knots.** With a knot saved for Zigzag, I finished Frogging
   on commit 7609c48, and the knot was gone. A rollback, or a tab that's been left open, would do that.
4. **One damaged result hides them all, with no way back in the game.** With `"beats":"x"` saved for one
   level, the next finish replaced every result. The old text is kept under `progress.unread`.
5. **A hook is cheaper than its length.** It always costs two stitches, and reaches nearly three.
   README.md said that "yarn never stretches" was proved, and no longer does.
6. **R didn't restart on a Russian layout,** where that key types "к". The toolbar's button still works.
7. **The notice that saving failed covers the card's buttons** until it's dismissed, and its Dismiss
   button is dark on dark. It shows when the browser's storage is full or refused.

### What I tried

- Random play from random points on all thirteen routes, on both balls: 10,400 tries, and 1,040 more
  as JavaScript. The yarn and the markers always added up, every new row's fold had been hinted at,
  only tugs took rows away, and just the stranded crabs were out of yarn. Nothing panicked.
- A stricter search than the tests', which also keeps the ways that a later tug or unpicking would pay
  back better. It agrees with README.md: Place Marker needs markers, Zigzag needs them both ways, and
  neither can be finished with its pearl on one stitch less than its tight ball. In Lean-To it reached
  its limit of six million positions without finding an unmarked way.
- In Chromium: two tabs finishing one level on different balls, restarting just after a finish, pausing
  on the card, one menu after another, two fingers at once, and windows from 390 to 1280 wide.
- Saved results that were cut short, mistyped or for an unknown level, and full or refused storage.
- I tried no other browser, no real phone and no screen reader, and didn't listen to the sounds.
