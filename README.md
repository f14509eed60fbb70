# Too Much Floor

A platform game in thirteen levels, about a crab who can't jump. It crochets extra stitches into a pinned
ledge until the ground buckles into humps, stairs, bridges and roofs, and has to reach cool water
before the bleach creeps up its yarn. It's a web page that draws on a canvas, written in Stet, whose
pages are experimental. It has only been tried in Chromium.

    stet run --watch    # serves the game, and prints its address
    stet prove          # proves the claims
    stet test           # runs the tests, some of which need Chromium

## The owner's decisions

The brief doesn't settle these, so its owner has.

- **Every move is paid for.** A hook, a drop or a tug is refused if its whole dotted path costs more
  stitches than the ball has. What a tug rips out counts as on the ball, and the loose thread that it
  leaves costs nothing.
- **A stranded crab's try ends at once,** as "Out of yarn". That's a crab on the ground with an empty
  ball, which can neither unpick nor tug, whichever way it faces. Any other ending comes first.
- **Gold means that the crab finishes, or lasts a second after landing.**
- **Folds grow through rock,** and through other ledges, and the crab follows them through.
- **A fling catches on any side of a fold,** even its underside, and the crab clings there.
- **The steering letters go by their place on the keyboard, and win over a shortcut on the same key.**
  On Colemak, R is where QWERTY has S, so in play it drops, and doesn't restart.
- **Every level allows its pearl on both balls.** So Place Marker and Zigzag stay as they are, with
  tight balls of 177 and 195.
- **A crab that comes to a pin along a rock is still on the rock.**
- **A hook costs two stitches, however far it reaches.**

## Playing

| Keys | What they do |
|-|-|
| ← → or A D | Walk. Each pass from pin to pin adds a row, and the crab stops at the end of it. |
| ↑ or W | Hook up to a ledge that's in reach. Hold it as you walk, to go at the first chance. |
| ↓ or S | Drop to a ledge that's below. |
| Space | Tug. The latest rows rip out and fling you the way that you face, further for each row. |
| E | Mark the latest stitch, to lean the fold toward the nearer pin. It works as you walk. |
| R, V, L, M, P | Restart, watch the level being done, choose a level, mute, and pause. They work while paused too. |

A press of left or right that lasts 150 ms or less takes one step, on the next beat. One that's still
down after 160 ms takes another on every beat, so its second comes within about a quarter of a second.

The buttons on the screen do the same by touch. Each level has a pearl that you needn't fetch. Pearls,
knots and best times are kept in the browser.

A dotted ghost shows the next fold, and a dotted path shows each move:

| Path | What it means |
|-|-|
| Gold | The crab would reach cool water, or land and still be in play after standing still for a second. |
| Red | It wouldn't, but the move can still be made. |
| Gray | The ball can't pay for it, so it's refused. A label gives the stitches that it needs. |

Hook, Drop and Tug take their path's color, with a tick on gold and a cross on red, and are unlit when
the move can't be made. A screen reader hears "safe", "not safe" or the stitches needed in their names.

The brief left these open, and this is what the game does:

- Every step costs a stitch, as a row or as a trailed chain. Walking back unpicks it, but only a tug
  undoes a finished row. With an empty ball the crab can only unpick or tug, and the advice names
  whichever it can. It says so if the crab has to turn round to tug.
- A path's cost runs to its end, even if it would meet the cool water or a stinger on the way.
- Rock takes no rows. A row only starts from a pin, and with yarn on the ball, a step from a pin onto
  its ledge always starts one, even back over a chain.
- Yarn unravels from its end, so finishing a row on one ledge locks in the rows on all the others,
  until that row is ripped out.
- The bleach waits for your first move. White stitches can be ripped out and used again, which leaves
  the bleach right behind you.
- The crab clings to a fold even upside down, and never walks off an edge. Flights pass up through
  rocks and cords, and out of a fold. They end at the first top that they meet, or at any side of a
  fold. The crab won't drop onto the ledge that it's already on.
- Urchins and jellyfish end the try. Sunlight speeds up the bleach, unless the crab is on fabric or
  in the shade.

## The view

- **A crab that's on the ground and in play is wholly in the window.** Where its ground goes past the
  side of the level, the view slides along with it. It follows a flight there too.
- **The crab and the cool water are both between the gauge and the advice, if they fit in that height.**
  The view eases there as the crab moves. Sideways it goes by the crab, so the water may be off the side.
- **Where they don't fit, the crab comes first.** In play the sea is never drawn at less than 0.6 of its
  size, or the stitches would run together. At 844 × 390, that leaves room for about 25 stitches from
  the crab's feet to the top of the water. The start of Zigzag needs 29, so its water is behind the bars.
- A level opens on its cool water, from as far back as it takes to show the crab as well.
- **No tiles hide the ghost.** It's drawn in front of them all, with a dark edge. Smaller things, such
  as the crab, the markers and the paths, are in front of it.

## Stitch markers

Every try starts with three spare markers, which are shown by the gauge. Marking clips one onto the
latest stitch of the row in hand. It takes a beat, costs no yarn, and neither moves nor turns the crab.

- A marker pulls toward the nearer pin, counting steps along its row. The Mark button shows which way,
  and is unlit when a marker would be refused.
- It's refused exactly halfway, on a pin, in flight, with no row in hand, in a row that has one, or
  with none spare. A refusal changes nothing, so a walking crab doesn't miss a step. One press is one
  attempt, however long it's held.
- A ledge's lean, in notches, is the markers pulling right in its finished rows, less those pulling
  left. A fold depends only on its ledge, its rows and its lean.
- The ghost leans as soon as a marker goes on, and the ground when that row is finished. All the rows
  under it lean with it. Walking, flights and shade use the leaning fold, and a tug is as strong as ever.
- A marker becomes spare just when its stitch is unpicked or ripped out, so locked-in rows keep theirs.
  One in a row that's left unfinished stays there, and pulls nothing.
- Bleach doesn't affect markers, and spare ones don't save a stranded crab.
- A chain isn't part of a fold, so one that was trailed over it stays put when it leans.

Levels 10 to 12 need markers. Place Marker leans a hump to a shelf, Lean-To leans stairs into a roof,
and Zigzag leans one ledge right and then another left, with the markers that its tug gave back.

## The tight ball

The list of levels has a "Tight ball" switch, which is off whenever the page is opened. A try that
starts while it's on has 30 fewer stitches on its ball, or 23 fewer in Place Marker and 25 in Zigzag.
All else is as usual, and the gauge shows the shorter total and "Tight".

- The switch counts from the next try, however that's started. One that's under way keeps its ball,
  even if the crab hasn't moved yet.
- "Show me how" goes by the switch. In Short Ball and Zigzag it takes a thriftier way on a tight ball.
  The crab behind the title always has its usual ball.
- Reaching the cool water on a tight ball earns that level a knot, with or without the pearl. The card
  says so each time, and the list shows the knot beside the best time. Watching earns nothing.
- A tight try's time and pearl count as any other's do. No try loses a knot, a pearl or a best time.
- Knots are kept in the browser. Results that were saved before there were knots have none.

## Damaged results

- **One level's damaged result never costs another its time, pearl or knot,** even if the saved text
  has been cut short or is no longer JSON. That level counts as not finished, and nothing is guessed.
- The next finish saves the rest, and keeps the old text in the browser as `progress.replaced`. If no
  result could be read, it starts afresh, and keeps the old text as `progress.unread`.

## The rules that it keeps

The game runs in beats, twelve to a second, and the crab does one thing on each. These are proved:

- **Yarn in the reef plus yarn on the ball is always the length that the try began with.** That's the
  level's usual ball or its tight one. The ball never goes below nothing.
- A step that moves the crab makes or unpicks exactly one stitch. The mosaic has a tile for every
  stitch in the reef.
- **Every hook, drop and tug is paid for,** at a stitch for each dot that it moves along its path. It's
  refused just when it has no path or the ball can't pay for it all, and then the crab is as it was.
- Walking never takes the crab off the ground. A hook or a drop always has a ledge to land on.
- With enough yarn, a pass from pin to pin makes one row, with more stitches than the row under it.
- Only a tug takes rows away. It works just when the crab is on the ledge that has the latest row, and
  can pay for the fling. It rips out every row there that isn't locked in, and changes no other ledge.
- **A fold is hinted at before it forms.** From a row's first stitch to its last, the hint, which is
  drawn as the ghost, is that ledge's next fold, even if the crab marks or goes back and forth.
  Finishing the row makes the fold that was last hinted at, lean included.
- **The same steps and marks make the same fold,** and so do the same hooks, drops and tugs. Until the
  try ends, it doesn't matter how long the crab waits, or where the bleach and the hazards are.
- **Markers in the reef plus spare markers always make three,** and the spare ones never go below
  none. Walking back takes a marker off just when it unpicks that stitch.
- A marker is refused in just the cases under "Stitch markers", and then the crab is as it was.
  Otherwise it goes on the latest stitch and leans the hint a notch. It costs no yarn, doesn't move or
  turn the crab, and leaves the ground as it is.
- **Only the markers in a ledge's finished rows lean it,** each by a notch toward its nearer pin.
- With an empty ball, a crab on the ground gets nowhere except by unpicking or tugging.
- A try ends as "Out of yarn" only if no keys could move the crab or change its yarn, and nothing else
  has ended it on that beat. That it always ends when the crab is stranded is only tested.
- The bleach waits for the first move, and then creeps along the yarn at the level's speed or a
  sunbeam's. It only goes back if white stitches are taken out. It ends the try when no bright stitch
  is left, and no sooner.
- A try is won just when a beat leaves the crab at the cool water. Short of that, the crab is stung
  just when a beat leaves it where the game finds an urchin or a jellyfish.
- A pearl that has been taken stays taken, and a try that has ended stays as it ended.
- **Every level can be finished with the yarn provided,** and with its pearl, on the usual ball and
  on the tight one. The compiler plays a route through each by the game's own rules, with all of its
  hazards. That says nothing of how hard a person will find it.
- **A try earns a knot just when it reaches the cool water on a shorter ball than usual.** That the
  switch gives it that ball, and that watching earns nothing, are only tested.
- Adding a finish to the results keeps the better time, and any pearl or knot from either. It changes
  no other level's results, and adds nothing that wasn't earned.
- The controls give a step only for a press that's waiting its turn, or for a key that has been down for
  more than 150 ms. A waiting step is given as soon as its turn comes. That each press waits just once,
  and that a hold goes on walking, are only tested.

The proofs stop at these points:

- They know a fold only by its ledge, its number of rows and its lean. Apart from the levels' routes,
  they say nothing of its shape, of where a path goes, or of what's in reach or in the sun.
- They count a path's dots, and not its length.
- Finding the pearl, an urchin or a jellyfish within range is only tested. It isn't proved that a
  fast flight meets whatever it passes partway through a beat.
- They don't cover hearing or timing the keys, the clock that drives the beats, the drawing, or
  keeping results in the browser. REVIEWS.md has a case where an older version of the page loses knots.
- It isn't proved that the game never stops with an error. Some things, such as looking up a fold's
  shape, are only checked as it runs.

These are only tested:

- Every fold that a level's yarn allows, at every lean, is pinned at both ends, is as long as its
  stitches, and never crosses itself. The crab walks on that shape, and a row's tiles reach up to it.
- From four rows up, each notch moves every pattern sideways, and part of it by more than a stitch.
  Up to ten rows, no tile's corner is further outside a leaning fold than half a thin tile.
- **No way through levels 10 to 12 is found without markers,** nor through Zigzag with markers that
  pull only one way. The search tries every step, hook, drop and tug, and the bleach only moves in the
  sun. It goes on from each spot, facing and set of folds only with the most yarn that has got there,
  or in Lean-To with the longest lead for each size of ball. Its limit is 500,000 positions, and it
  runs out of new ones before that. It does find ways through four old levels, and through Zigzag
  when it may lean both ways.
- The same search, with any markers, finds a way with the pearl through Place Marker and Zigzag on
  their tight balls, and none on one stitch fewer. That doesn't prove that there's none.
- Each level's tight ball has the length given above. All along its route, a usual try that's told the
  same has the same stitches, markers and bleach.
- A tug flings the crab further for each row. A move lands where its path ended.
- **A crab that takes a gold path and then stands still has finished, or is in play a second after
  landing,** and one that takes a red path has lost by then. The game finds a path's color by playing
  it out. The tests make each move at every beat of the routes, and after random play.
- From every spot, with any one ledge folded in any way that the yarn allows, a drop goes to the first
  ledge below.
- The tiles and threads make one unbroken strand up to the crab, even with too short a ball.
- Wherever a shorter ball would run out on a level's route, the advice names just what works, or else
  the try is over.
- V plays the route that's proved. The tests watch it in three levels, and in three on a tight ball.
- All thirteen routes finish through the arrow keys, Space and E in Chromium. The test times each key
  to the beat, and checks the gauge and the buttons against the rules after each one. So do the tight
  routes of Casting On, Short Ball, Place Marker and Zigzag. Outside the browser, every route finishes
  on both balls even if each hold loses a beat after its first step.
- A short press takes one step, by key or by touch, wherever it falls between beats and frames.
- The ghost is drawn as the next fold, with a lit bead for each stitch that's made. The tests read its
  beads at every third stitch of a hump's first six rows, and once in each later row of a curl.
  They read each pattern's ghost over bright tiles and white ones, with a marker and without, and a
  curl's over two other ledges' folds.
- The canvas shows the tiles, the markers, the bleach, the paths, the shade and the jellyfish where
  the rules have them. The tests read a few pixels of each.
- The whole crab is in the window at every corner of every fold that a level allows, in eight sizes of
  window. On every frame of the routes and of random play it's in there too, and the view doesn't jump.
- At those corners, an upright crab is between the gauge and the advice, and so is the cool water if both
  fit. The page's own bars are read for Casting On and Zigzag, on phones held sideways.
- On a phone, the six buttons fit, and a path's label keeps its 13 pixels. At a pin the camera shows
  the ghost before any fling but a gold one, though the tip of a very long roof can still be cut off.
- The switch works by Space and by touch, and counts from the next try. The list and the gauge fit a
  phone 390 wide, and results from before there were knots still open.
- Of saved results with any number damaged, or cut short at any byte, just the whole ones are read.
  Damage that leaves a result readable, such as a changed digit, can't be noticed.
- Sunlight, stings, taking the pearl, touch, pausing, saving, and the figures on the page.

Nothing checks how the sounds sound, or how the flourishes look.

## The code

It's all in site/src. rules/ is the game, and knows nothing of the page: read yarn, ledge, crab and
game, in that order. session.stet runs it at twelve beats a second, scene.stet smooths between the
beats, camera.stet frames it, and paint/ draws it.
To add a level, put it in rules/levels.stet with a route, and
`stet prove` will refuse it until the route works on both balls. If it takes too much yarn for the tight
one, give the level a `tight_route`, or failing that a smaller `tight_cut`.

Most claims stand beside the code that they're about. Those that span many beats have their own files
in rules/, which are pacing, same_steps, stranded and winnable.

The page uses Stet's look, icons, dialog, tooltips and shortcuts. The walking keys don't go through
shortcuts, which hears presses but not releases. The card at the end of a try isn't a dialog, since a
dialog is modal, and the reef and the toolbar should stay in view and in use.
