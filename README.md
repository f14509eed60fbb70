# Too Much Floor

A platform game in ten levels, about a crab who can't jump. It crochets extra stitches into a pinned
ledge until the ground buckles into humps, stairs, bridges and roofs, and has to reach cool water
before the bleach creeps up its yarn. It's a web page that draws on a canvas, written in Stet, whose
pages are experimental. It has only been tried in Chromium.

    stet run --watch    # serves the game, and prints its address
    stet prove          # proves the claims
    stet test           # runs the tests, some of which need Chromium

## Playing

| Keys | What they do |
|-|-|
| ← → or A D | Walk. Each pass from pin to pin adds a row, and the crab stops at the end of it. |
| ↑ or W | Hook up to a ledge that's in reach. Hold it as you walk, to go at the first chance. |
| ↓ or S | Drop to a ledge that's below. |
| Space | Tug. The latest rows rip out and fling you the way that you face, further for each row. |
| R, V, L, M, P | Restart, watch the level being done, choose a level, mute, and pause. |

The buttons on the screen do the same by touch. A dotted ghost shows the next fold, and a dotted path
shows each move, in gold if it's safe. Each level has a pearl that you needn't fetch. Pearls and best
times are kept in the browser.

The brief left these open, and this is what the game does:

- Every step costs a stitch, as a row or as a trailed chain. Walking back unpicks it, but only a tug
  undoes a finished row. With an empty ball the crab can only unpick or tug, and if the ball runs out
  in flight, the yarn stretches.
- Yarn unravels from its end, so finishing a row on one ledge locks in the rows on all the others.
- The bleach waits for your first move. White stitches can be ripped out and used again, which leaves
  the bleach right behind you.
- The crab clings to a fold even upside down, and never walks off an edge. Flights pass up through
  ledges, and land on top of them.
- Urchins and jellyfish end the try. Sunlight speeds up the bleach, unless the crab is on fabric or
  in the shade.

## The rules that it keeps

These are proved:

- **Yarn in the reef plus yarn on the ball is always the level's length,** and the ball never goes
  below nothing.
- **The same steps make the same fold.** A step does the same thing whatever the time is and wherever
  the bleach has got to, and standing still changes no fold.
- **A fold is hinted at before it forms.** A ledge only gains a row if the hint named that ledge and
  that number of rows on the beat before. Turning those into a shape, and drawing it, is only tested.
- **Every level can be finished with the yarn provided,** and with its pearl. The compiler plays a
  route through each by the game's own rules, and it's the route that V shows. That says nothing of
  how hard a person will find it.
- Each new row is begun with more stitches to make than the row under it had.
- Walking never starts a flight, and a hook or a drop always has a ledge to land on.
- The bleach never gets past the end of the strand, and a try that has ended stays as it ended.
- The mosaic has as many tiles as the reef has stitches. Their places and colors are only tested.
- Recording a worse try never loses a pearl or a best time. Saving it is only tested.

These are only tested:

- Every fold that a level's yarn allows is pinned at both ends, and is as long as its stitches.
- A pass from pin to pin makes a row, and a tug straightens the fold and flings the crab.
- A move lands where its path ended, and is safe just when it was called safe.
- The bleach's speed, the hazards, the keys, touch, pausing, and the figures on the page.
- The canvas shows the tiles, the bleach, the ghost, the paths, the shade and the jellyfish where the
  rules have them. The tests read a few pixels of each.

Nothing checks how the sounds sound, or how the flourishes look.

## The code

It's all in site/src. rules/ is the game, and knows nothing of the page: read yarn, ledge, crab and
game, in that order. session.stet runs it at twelve beats a second, scene.stet smooths between the
beats, and paint/ draws it. To add a level, put it in rules/levels.stet with a route, and
`stet prove` will refuse it until the route works.

The page uses Stet's look, icons, dialog, tooltips and shortcuts. The walking keys don't go through
shortcuts, which hears presses but not releases. The card at the end of a try isn't a dialog, since a
dialog is modal, and the reef and the toolbar should stay in view and in use.
