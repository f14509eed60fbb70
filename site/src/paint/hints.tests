import test_tabs { BrowserTab, TestColor, wait }
import ../playing { choose_level, hold, open_game, seen_at, yarn_sum }
import ../rules/ledge { Ledge }
import ../rules/level { Level }
import ../rules/levels
import ../rules/route

with test_tabs

type Bead = waiting | lit

// A waiting bead is nearly white and a lit one has a strong color, where the water is dark.
fn bead_of(color: TestColor) -> Bead? {
  (low, high) = (min(color.r, min(color.g, color.b)), max(color.r, max(color.g, color.b)))
  if low > 190 { :waiting } else if high > 220 and low < 110 { :lit } else { none }
}

// Odd rows are made from left to right, and even ones back.
fn key_for_row(number: Int) -> Str {
  if number % 2 == 1 { "right" } else { "left" }
}

// How far from the left pin a row has got after `made` stitches, as a share of its length.
fn share_of(row: Int, made: F64, stitches: Int) -> F64 {
  if row % 2 == 1 { made / F64(stitches) } else { 1.0 - made / F64(stitches) }
}

// The shape comes from the ledge itself, and not from the hint that the painter is given.
fn expect_ghost(tab: BrowserTab, ledge: Ledge, row: Int, made: Int, lean: Int = 0) {
  (below, ghost) = (ledge.fold(row - 1), ledge.fold(row, lean: lean))
  stitches = ghost.segments()

  // The crab is drawn a step behind the rules.
  crab = below.at(share_of(row, F64(made - 1), stitches))
  var found = 0, missed = 0
  for stitch in 0..stitches {
    // The crab and the tiles are painted over the ghost.
    bead = ghost.at(share_of(row, F64(stitch) + 0.5, stitches))
    if bead.distance_to(crab) < 60.0 or bead.distance_to(below.nearest_to(bead)) < 10.0 { continue }
    wanted = if stitch < made { Bead.lit } else { Bead.waiting }
    if bead_of(seen_at(tab, bead.x, bead.y)) == wanted { found += 1 } else { missed += 1 }
  }

  // So are the pearl and a move's dots, which can hide a bead or two.
  expect found >= 3 and missed <= 2
}

test "on every frame of six passes, the ghost is the next fold, and its beads count the stitches" {
  set_time_limit(240s)
  hump = levels.all[0].ledges[1]
  tab = open_game()

  // It's eight steps to the pin, so the first row gets a stitch ahead of the others.
  hold(tab, "right", 750ms)
  var made = 1
  for row in 1..=6 {
    while made < hump.fold(row).segments() {
      expect_ghost(tab, hump, row, made)
      hold(tab, key_for_row(row), 250ms)
      made += 3
    }

    made = 0
  }
}

test "each row of a curl has its ghost, even the one that the yarn runs out in" {
  set_time_limit(240s)
  curl = levels.all[2].ledges[1]
  tab = open_game()
  choose_level(tab, "Over the Top")
  hold(tab, "right", 1500ms)
  for row in 2..=11 {
    // Halfway across, the crab would cover nearly all of a small curl's ghost.
    hold(tab, key_for_row(row), 250ms)
    expect_ghost(tab, curl, row, 3)
    hold(tab, key_for_row(row), 250ms * (curl.fold(row).segments() / 3))
  }

  // The way to the pin took 22 stitches and ten rows took 355, which left 63 for a row of 85.
  expect yarn_sum(tab) == "440 in reef + 0 on ball = 440"
  expect_ghost(tab, curl, 11, 63)
}

test "the ghost leans as soon as a marker goes on, and straightens when that's unpicked" {
  set_time_limit(120s)
  hump = levels.all[0].ledges[1]
  tab = open_game()
  for row in 1..=3 { hold(tab, key_for_row(row), 2s) }
  hold(tab, "left", 500ms)
  hold(tab, "e", 250ms)
  expect_ghost(tab, hump, 4, 6, lean: 1)
  hold(tab, "right", 250ms)
  expect_ghost(tab, hump, 4, 3)
}

test "a refused move's label gives its whole cost, and not what the ball is short by" {
  game = route.played(Level { ..levels.all[7], route: [:right(4), :pace(10), :right(26)] })
  refused = game.plans().filter(plan => plan.verdict == :refused)
  expect refused.map(plan => price(plan.flight)) == ["↓ Drop needs 12 stitches"]
}
