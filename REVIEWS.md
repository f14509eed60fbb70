# Reviews

## 2027-01-08, at commit 0932b23

One bug, which is in what the player sees. I found none in the rules or in the saving.

### The bug: the crab can walk out of the window, and the view doesn't follow

- **Input.** Choose Zigzag. Go 17 right and 19 left, which makes two rows, and then go 10 more left.
- **The right answer.** The crab stays in sight. It's on the level's own ground and still in play, with
  the bleach coming, and a player can't steer what they can't see.
- **What it did.** No part of the crab is on the screen, at 1280 × 720 or on a phone 390 × 800. The
  gauge reads 55 + 165 = 220 and the try goes on. The crab is back in view if you walk right.
- **A gold tug leads there too.** In Zigzag, go 17 right and 15 left, and tug. The button says "safe",
  and the crab lands past the left edge, with just its claw and ball showing.
- **So does a leaning fold, on the right.** In Binding Off, go 2 right, make five rows, go 13 left, hook
  and go 24 right. Make eleven rows, with a marker next to the right pin in each of the first three,
  and go 38 left. At 687 + 73 = 760 the crab and the tip of its fold are off the screen at 1280 × 720.

### For the owner to decide

1. **A pin counts as rock if the crab comes to it along the rock.** In Over the Top, go 6 right and make
   three rows, and Tug is gold. Step right and then left. The crab is on the same pin with the same
   yarn, but Tug is unlit and there's no ghost until it steps onto the fold.
2. **A small phone held sideways hides the goal.** At 667 × 375, after four rows in Casting On, the shelf,
   the pearl and the cool water are behind the gauge and the toolbar. It's fine at 844 × 390.
3. **The page from before the tight ball wipes knots.** With a knot saved for Zigzag, I finished Frogging
   on commit 7609c48, and the knot was gone. A rollback, or a tab that's been left open, would do that.
4. **One damaged result hides them all, with no way back in the game.** With `"beats":"x"` saved for one
   level, the next finish replaced every result. The old text is kept under `progress.unread`.
5. **A hook is cheaper than its length.** It always costs two stitches, and reaches nearly three.
   README.md said that "yarn never stretches" was proved, and no longer does.
6. **R didn't restart on a Russian layout,** where that key types "к". The toolbar's button still works.
7. **The notice that saving failed covers the card's buttons** until it's dismissed, and its Dismiss
   button is dark on dark. It shows when the browser's storage is full or refused.

### What I tried

- Random play from random points on all thirteen routes, on both balls: 10,400 tries, and 1,040 more
  as JavaScript. The yarn and the markers always added up, every new row's fold had been hinted at,
  only tugs took rows away, and just the stranded crabs were out of yarn. Nothing panicked.
- A stricter search than the tests', which also keeps the ways that a later tug or unpicking would pay
  back better. It agrees with README.md: Place Marker needs markers, Zigzag needs them both ways, and
  neither can be finished with its pearl on one stitch less than its tight ball. In Lean-To it reached
  its limit of six million positions without finding an unmarked way.
- In Chromium: two tabs finishing one level on different balls, restarting just after a finish, pausing
  on the card, one menu after another, two fingers at once, and windows from 390 to 1280 wide.
- Saved results that were cut short, mistyped or for an unknown level, and full or refused storage.
- I tried no other browser, no real phone and no screen reader, and didn't listen to the sounds.

## 2027-01-08, a second look, at commit 6b91f8d

One more bug, again in what the player sees. The code hasn't changed, so all of the above stands.

### The bug: a fold can form with no hint, where another ledge's fold has grown over it

- **Input.** Choose Binding Off. Go 2 right, make five rows, go 13 left, hook and go 24 right. Then go
  1 right, mark, 13 right, 16 left, mark, 1 left, 1 right, mark and 20 right, and make eight more rows.
  Go 47 left, drop, and go 2 right, which is a pin of the curl, at 710 + 50 = 760. Now go 10 left and
  13 right, which makes two rows there.
- **The right answer.** The ghost shows each of those folds first. SPEC.md says that a fold is "hinted
  at before it forms", and README.md lets folds grow through other ledges, with no exception for that.
- **What it did.** No ghost shows for either row, at the pin or partway across, at 1280 × 720. The
  hump's tiles fill the place where it should be, and then each fold forms in plain view over them.
- **It doesn't need markers.** In Binding Off, go 2 right, make eleven rows, go 35 left, hook, and go
  5 left and 3 right. At 545 + 215 = 760 only the right-hand end of the ghost shows.
- It takes a fold of ten rows or more. By the shapes, more than half of a ghost can only be covered by
  another ledge's fold in Binding Off and, just barely, in Stair Stitch.

### For the owner to decide

1. **A slow tap takes two steps.** Of 30 taps of → that each lasted 130 ms, 19 took two. At 100 ms it
   was 3, and at 60 ms none. That matters most on a tight ball, where a move needs an exact spot.
2. **With high contrast on, the toolbar is black on dark blue,** and the gauge's bar is gone. That's
   Chromium's forced colors, with a light theme.
3. **The goal can be hidden at 844 × 390 too.** From the first ledge, the cool water is behind the Mute
   button in Zigzag, and behind the gauge in Stair Stitch.
4. **A win on the last stitch first says "You're out of yarn."** Place Marker's route does that on its
   tight ball. The line is one that a screen reader announces, and the card comes 0.8 s later.
5. **R does nothing in two places.** On Colemak it doesn't restart from the card, where it can't drop
   either. On any layout it doesn't work in the list of levels, though that pauses the game.
6. **With the browser's font at 24 pixels,** "10 Place Marker" runs under two of the toolbar's buttons
   on a phone 390 wide.

### What I tried

- Lean-To without markers, which the last search left open. I counted the fewest beats in the sun, by
  foot and by a tug from every spot, on each unmarked fold. Up to eight rows, they cost more than any
  lead that the ball allows. Nine rows leave 14 stitches, which is too few to walk, and every tug in
  reach fails. So I agree that it needs markers.
- Every fold of every level, for ghosts that it covers and for ground that dips out of sight. I looked
  at six of the largest, which were tidy, and took under 50 ms a beat, drawing included.
- The built page in Chromium: Caps Lock, a held Enter, keys after a click on the header or on Mute,
  double presses on the card, and a finger that's still on the pad when the card comes up.
- Windows from 320 to 932 wide, with tablets and both sides of the layout's change at 720.
- 120 rounds of restarting, pausing, listing and watching. Memory leveled off at about 8 MB.
- Like the last review, I had no other browser, real phone or screen reader, and heard no sound.
