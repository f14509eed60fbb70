# Too Much Floor

Too Much Floor is a platform game in thirteen levels, about a crab who can't jump. The crab crochets
extra stitches into a pinned ledge until the ground buckles into humps, stairs, bridges and roofs. It
has to reach the cool water before a white bleach creeps up its yarn and catches it.

The game is a web page, written in Stet. To start it, run this here and open the address that it prints:

    stet run --watch

## Your first level

Choose Play to start Casting On. The gauge at the top reads "20 in reef + 200 on ball = 220". Each pass
along the ledge adds a row, and the ground rises into the dotted ghost that showed where it would go.

| Do this | The gauge then reads |
|-|-|
| Hold D until the crab stops. | 44 in reef + 176 on ball = 220 |
| Hold A until it stops. | 63 in reef + 157 on ball = 220 |
| Hold D until it stops. | 86 in reef + 134 on ball = 220 |
| Hold A until it stops. | 114 in reef + 106 on ball = 220 |
| Hold W and D together. | 153 in reef + 67 on ball = 220 |

The crab climbs its hump, hooks the shelf and walks into the cool water. A card says "Cool water!", and
gives your time "without the pearl". Each level has a pearl, which you needn't fetch.

## The keys

| Keys | What they do |
|-|-|
| ← → or A D | The crab walks. It stops at the end of each row. |
| ↑ or W | It hooks up to a ledge that's in reach. Hold this as you walk, to go at the first chance. |
| ↓ or S | It drops to a ledge that's below. |
| Space | It tugs. The latest rows rip out and fling it the way that it faces, further for each row. |
| E | It marks the latest stitch, to lean the fold. This works as you walk. |
| R, V, L, M, P | These restart, show the level being done, list the levels, mute and pause, even while paused. |

The buttons on the screen do the same by touch.

## The rules

SPEC.md is the owner's brief. A rule marked **(owner)** is one that the brief left open, and that the
owner has since decided.

### Time and keys

- The game runs in beats, twelve to a second, and the crab does one thing on each.
- A press of left or right that lasts 150 ms or less takes one step, on the next beat. One that's still
  down after 160 ms takes another on every beat, so its second comes within about a quarter of a second.
- The steering letters go by their place on the keyboard, and win over a shortcut on the same key. On
  Colemak, R is where QWERTY has S, so in play it drops and doesn't restart. **(owner)**

### Yarn and folds

- Yarn in the reef plus yarn on the ball is always the length that the try began with.
- Every step costs a stitch, in a row or in a trailed chain. Walking back unpicks it, but only a tug
  undoes a finished row.
- Each pass from pin to pin adds a longer row, and a ghost shows its fold first. A fold depends only on
  its ledge, its rows and its lean.
- Rock takes no rows. A row only starts from a pin, and with yarn on the ball, a step from a pin onto
  its ledge always starts one, even back over a chain.
- A crab that comes to a pin along a rock is still on the rock. **(owner)**
- Yarn unravels from its end, so finishing a row on one ledge locks in the rows on all the others, until
  that row is ripped out. The crab can only tug from the ledge that has the latest row.
- The crab clings to a fold even upside down, and never walks off an edge.
- Folds grow through rock and through other ledges, and the crab follows them through. **(owner)**

### Hooks, drops and tugs

- Every move is paid for, and is refused if its whole dotted path costs more stitches than the ball
  has. What a tug rips out counts as on the ball, and the loose thread that it leaves is free. **(owner)**
- A path's cost runs to its end, even if it would meet the cool water or a stinger on the way.
- A hook costs two stitches, however far it reaches. **(owner)**
- A flight passes up through rocks and cords, and out of a fold, and ends at the first top that it
  meets. The crab won't drop onto the ledge that it's already on.
- A fling also catches on any side of a fold, even its underside, and the crab clings there. **(owner)**

| Path | What it means | The move's button |
|-|-|-|
| Gold | The crab would finish, or last a second standing still after it lands. **(owner)** | It's gold with a tick, and its name says "safe". |
| Red | The crab wouldn't, but the move can still be made. | It's red with a cross, and its name says "not safe". |
| Gray | The ball can't pay, and a label gives the stitches needed. | It's unlit, and its name gives them too. |

The names are what a screen reader hears. A move that has no path has an unlit button too.

### Stitch markers

Every try starts with three spare markers, which are shown by the gauge. Marking clips one onto the
latest stitch of the row in hand. It takes a beat, costs no yarn, and neither moves nor turns the crab.

- A marker pulls toward the nearer pin, counting steps along its row. The Mark button shows which way.
- A marker is refused exactly halfway, on a pin, in flight, with no row in hand, in a row that has one,
  or with none spare. The button is then unlit, and a press changes nothing, so a walking crab doesn't
  miss a step. One press is one attempt, however long it's held.
- A ledge's lean, in notches, is the markers pulling right in its finished rows, less those pulling left.
  One in a row that's left unfinished stays there, and pulls nothing.
- The ghost leans as soon as a marker goes on, and the ground when that row is finished, with all the
  rows under it. A chain that was trailed over the fold stays put. Walking, flights and shade use the
  leaning fold, and a tug is as strong as ever.
- A marker becomes spare just when its stitch is unpicked or ripped out, so locked-in rows keep theirs.
  Bleach doesn't affect markers.

Levels 10 to 12 need markers. Place Marker leans a hump to a shelf, Lean-To leans stairs into a roof,
and Zigzag leans one ledge right and then another left, with the markers that its tug gave back.

### How a try ends

- A try is won at the cool water. It's lost if the bleach reaches the crab, if an urchin or a jellyfish
  stings it, or if a fling misses the reef.
- The bleach waits for your first move. Sunlight speeds it up, unless the crab is on fabric or in the
  shade. White stitches can be ripped out and used again, which leaves the bleach right behind you.
- With an empty ball the crab can only unpick or tug, and the advice names whichever it can. It says so
  if the crab has to turn round to tug.
- A crab on the ground with an empty ball is stranded if it can do neither, whichever way it faces. Its
  try ends at once as "Out of yarn", though any other ending comes first. **(owner)**
- Spare markers don't save a stranded crab.

### The tight ball

The list of levels has a "Tight ball" switch, which is off whenever the page is opened. A try that
starts while it's on has 30 fewer stitches, or 23 fewer in Place Marker and 25 in Zigzag. All else is as
usual, and the gauge shows the shorter total and "Tight".

- Every level allows its pearl on both balls, so Place Marker and Zigzag have tight balls of 177 and
  195. **(owner)**
- The switch counts from the next try, however that's started. One that's under way keeps its ball,
  even if the crab hasn't moved yet.
- Reaching the cool water on a tight ball earns that level a knot, with or without the pearl. The card
  says so each time, and the list shows the knot beside the best time.
- "Show me how" goes by the switch, and takes a thriftier way through Short Ball and Zigzag on a tight
  ball. Watching earns nothing. The crab behind the title always has its usual ball.

### Saved results

- Pearls, knots and best times are kept in the browser, and no try loses one. A tight try's time and
  pearl count as any other's do. A saved result that doesn't mention a knot has none.
- One level's damaged result never costs another its time, pearl or knot, even if the saved text is cut
  short or isn't JSON. That level counts as not finished, and nothing is guessed.
- The next finish saves the rest, and keeps the damaged text as `progress.replaced`. If no result could
  be read, the results start afresh, and the text is kept as `progress.unread`.
- Damage that leaves a result readable, such as a changed digit, can't be noticed.

### The view

Where the first three of these clash, the earlier one wins.

1. A crab that's on the ground and in play is wholly in the window. Where its ground or its flight goes
   past the side of the level, the view slides along with it.
2. The crab is between the gauge and the advice. The view eases there as the crab moves.
3. So is the cool water, if both fit in that height. Sideways the view goes by the crab, so the water
   may be off to the side.
4. In play the sea is never drawn at less than 0.6 of its size, or the stitches would run together. At
   844 × 390, that leaves about 25 stitches from the crab's feet to the top of the water. The start of
   Zigzag needs 29, so there the water is behind the bars.
5. A level opens on its cool water, from as far back as it takes to show the crab as well.
6. At a pin, the view shows the ghost before any fling but a gold one, though the tip of a very long
   roof can still be cut off. A path's label keeps its 13 pixels, even on a phone.
7. No tiles hide the ghost, which is drawn in front of them with a dark edge. Smaller things, such as
   the crab, the markers and the paths, are in front of it.

## Known limits

- Stet's pages are experimental, and the game has only been tried in Chromium.
- A page from before knots drops them when it saves.
- The notice that saving failed covers the card's buttons, and its Dismiss is hard to read.
- With forced colors, the toolbar is hard to read and the gauge has no bar.
- On a phone with a large font, a long title runs under the toolbar.
- R doesn't restart on a Russian layout, from the card on Colemak, or in the list of levels.
- A win on the last stitch says "You're out of yarn." until the card comes.
- A gold path's label can be cut off at the window's side.

## What is proved

`stet prove` proves these parts of the rules, for any play.

- **The yarn always adds up,** and the ball never goes below nothing. A step that moves the crab makes or
  unpicks one stitch, and the mosaic has a tile for each.
- **A fold is hinted at before it forms,** from a row's first stitch to its last, lean included. With
  enough yarn, a pass makes one row, which is longer than the last.
- **The same steps, marks and moves make the same fold,** until the try ends, whatever the waits, the
  bleach and the hazards.
- **Every level can be finished with its pearl, on both balls.** The compiler plays a route through each.
  That says nothing of how hard a person will find it.
- Moves are paid for and refused as the rules say, and a refusal changes nothing. Only a move takes the
  crab off the ground, and a hook or a drop always has a ledge to land on. Only a tug takes rows away,
  and it takes just those underfoot that aren't locked in.
- The markers always make three. They are refused, go on, lean the hint and the ledge, and come off when
  unpicked, as the rules say.
- An empty ball gets the crab nowhere except by unpicking or tugging. "Out of yarn" comes only if no keys
  could move the crab or change its yarn, and nothing else has ended the try.
- The bleach waits, and then creeps at the level's speed or a sunbeam's. It only goes back if white
  stitches are taken out, and ends the try when no bright one is left, and no sooner.
- A try is won just when a beat leaves the crab at the cool water, and otherwise stung just when one
  leaves it where the game finds a stinger. A pearl stays taken, and an ended try stays as it is.
- A finish earns a knot just when its ball was tight. Adding it to the results keeps the better time and
  any pearl or knot, changes no other level's, and adds nothing that wasn't earned.
- The controls give a step only for a waiting press, as soon as its turn comes, or for a key that has
  been down for more than 150 ms.

The proofs know a fold only by its ledge, rows and lean, and a path only by its number of dots. Apart
from the routes, they say nothing of shapes, of what's in reach or in the sun, or of what a fast flight
passes within a beat. They don't cover hearing the keys, the clock, the drawing or the browser's
storage. Nor is it proved that the game never stops with an error.

## What is only tested

`stet test` checks these, and needs Chromium for those on the page.

- **Folds.** Every fold that a level allows is pinned at both ends, is as long as its stitches, and never
  crosses itself. From four rows up, each notch moves it sideways. The crab walks on it, its tiles fit
  it to within half a thin tile, and the strand is unbroken up to the crab.
- **Moves.** A move lands where its path ends, and its color is true, along the routes and after random
  play. A drop goes to the first ledge below, and a tug goes further for each row.
- **Endings.** The tests cover sunlight, stings, taking the pearl, the advice on an empty ball, and that a
  stranded crab's try always ends.
- **Levels.** A search finds no way through levels 10 to 12 without markers, through Zigzag with markers
  that pull one way, or with the pearl through Place Marker or Zigzag on one stitch less than a tight
  ball. It skips positions that look no better than one it has seen, so that isn't a proof.
- **Keys.** The example above runs as shown. A short press takes one step wherever it falls, and a hold
  goes on walking. All thirteen routes finish through the keys in Chromium, as do four on a tight ball.
- **The view.** Its first three rules are tried at every corner of every fold, in eight sizes of window,
  the last two with an upright crab. It doesn't jump along the routes or in random play.
- **The picture.** The tests read the ghost's beads from the canvas, and a few pixels each of the tiles,
  markers, bleach, paths, shade and jellyfish.
- **The page.** The tests cover the tight ball's switch and lengths, watching, touch, pausing, saving,
  damaged results, the figures that are shown, and fitting a phone.

Nothing checks how the sounds sound, or how the flourishes look.

## The code

The code is all in site/src. rules/ is the game, and knows nothing of the page, so read yarn, ledge, crab
and game there first. session.stet runs the beats, scene.stet smooths between them, view/ frames the
scene, and paint/ draws it.

Most claims stand beside their code. The long ones about a beat are in rules/beat_claims.stet, and those
that span many beats are in pacing, same_steps, stranded and winnable. A file's tests are beside it,
and a subject that crosses files has tests under its own name, such as saving.tests. The helpers that
they share are in helpers/. Some tests and claims work an answer out again in their own way, on
purpose, so don't merge those with the code that they check.

To add a level, put it in rules/levels.stet with a route. `stet prove` refuses it until the route works
on both balls, with yarn left over on the usual one. If it takes too much for the tight ball, give the
level a `tight_route`, or failing that a smaller `tight_cut`.

The page uses Stet's look, icons, dialog, tooltips and shortcuts. The walking keys don't go through
shortcuts, which hears presses but not releases. The card at the end of a try isn't a dialog, since a
dialog is modal, and the reef and the toolbar should stay in view and in use.
