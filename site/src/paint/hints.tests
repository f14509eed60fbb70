import test_tabs { BrowserTab, TestColor, css, role, wait }
import ../helpers/keys { hold, played_by_keys }
import ../helpers/pixels { enlarge, is_gray, is_warm, seen_at, view_at_rest }
import ../helpers/tabs { choose_level, lead, move_buttons, open_game, yarn_sum }
import ../helpers/tries { played, to_first_pin }
import ../mosaic
import ../rules/curve { Curve }
import ../rules/ledge { Ledge }
import ../rules/level { Leg }
import ../rules/levels

with test_tabs

type Bead = waiting | lit

// A waiting bead is nearly white and a lit one has a strong color, where the water is dark.
fn bead_of(color: TestColor) -> Bead? {
  (low, high) = (min(color.r, min(color.g, color.b)), max(color.r, max(color.g, color.b)))
  if low > 190 { :waiting } else if high > 220 and low < 110 { :lit } else { none }
}

// Odd rows are made from left to right, and even ones back.
fn key_for_row(number: Int) -> Str {
  if number % 2 == 1 { "right" } else { "left" }
}

// How far from the left pin a row has got after `made` stitches, as a share of its length.
fn share_of(row: Int, made: F64, stitches: Int) -> F64 {
  if row % 2 == 1 { made / F64(stitches) } else { 1.0 - made / F64(stitches) }
}

// The shape comes from the ledge itself, and not from the hint that the painter is given.
fn expect_ghost(tab: BrowserTab, ledge: Ledge, row: Int, made: Int, lean: Int = 0) {
  (below, ghost) = (ledge.fold(row - 1), ledge.fold(row, lean: lean))
  stitches = ghost.segments()

  // The crab is drawn a step behind the rules.
  crab = below.at(share_of(row, F64(made - 1), stitches))
  var found = 0, missed = 0
  for stitch in 0..stitches {
    // The crab is painted over the ghost.
    bead = ghost.at(share_of(row, F64(stitch) + 0.5, stitches))
    if bead.distance_to(crab) < 60.0 { continue }
    wanted = if stitch < made { Bead.lit } else { Bead.waiting }
    if bead_of(seen_at(tab, bead.x, bead.y)) == wanted { found += 1 } else { missed += 1 }
  }

  // So are the pearl and a move's dots, which can hide a bead or two.
  expect found >= 3 and missed <= 2
}

test "a ghost shows where the fold will be, and then the tiles fill it" {
  tab = open_game()
  water = seen_at(tab, 554, 520)
  hold(tab, "right", 1500ms)
  expect water.r + 15 < seen_at(tab, 554, 520).r < 120
  expect seen_at(tab, 554, 490).r < water.r + 5
  hold(tab, "right", 2s)
  expect is_warm(seen_at(tab, 554, 520))
  expect water.r + 15 < seen_at(tab, 554, 490).r < 120
}

test "on every frame of six passes, the ghost is the next fold, and its beads count the stitches" {
  set_time_limit(240s)
  hump = levels.casting_on().ledges[1]
  tab = open_game()

  // It's eight steps to the pin, so the first row gets a stitch ahead of the others.
  hold(tab, "right", 750ms)
  var made = 1
  for row in 1..=6 {
    while made < hump.fold(row).segments() {
      expect_ghost(tab, hump, row, made)
      hold(tab, key_for_row(row), 250ms)
      made += 3
    }

    made = 0
  }
}

test "each row of a curl has its ghost, even the one that the yarn runs out in" {
  set_time_limit(240s)
  curl = levels.over_the_top().ledges[1]
  tab = open_game()
  choose_level(tab, "Over the Top")
  hold(tab, "right", 1500ms)
  for row in 2..=11 {
    // Halfway across, the crab would cover nearly all of a small curl's ghost.
    hold(tab, key_for_row(row), 250ms)
    expect_ghost(tab, curl, row, 3)
    hold(tab, key_for_row(row), 250ms * (curl.fold(row).segments() / 3))
  }

  // The way to the pin took 22 stitches and ten rows took 355, which left 63 for a row of 85.
  expect yarn_sum(tab) == "440 in reef + 0 on ball = 440"
  expect_ghost(tab, curl, 11, 63)
}

test "the ghost leans as soon as a marker goes on, and straightens when that's unpicked" {
  set_time_limit(120s)
  hump = levels.casting_on().ledges[1]
  tab = open_game()
  for row in 1..=3 { hold(tab, key_for_row(row), 2s) }
  hold(tab, "left", 500ms)
  hold(tab, "e", 250ms)
  expect_ghost(tab, hump, 4, 6, lean: 1)
  hold(tab, "right", 250ms)
  expect_ghost(tab, hump, 4, 3)
}

// The crab's body, eyes, ball and hook are within these circles, with a bead's width to spare.
fn is_behind_crab(game: Game, bead: Point) -> Bool {
  (up, offset) = (game.reef.up(game.crab.yarn, game.crab.spot), bead - game.position())
  at = Point(-offset.dot(up.upright()) * F64(game.crab.facing.step), offset.dot(up))
  parts = [(0.0, 10.0, 35.0), (4.0, 37.0, 18.0), (-23.0, 42.0, 25.0), (32.0, 30.0, 20.0)]
  parts.any(((x, y, radius)) => at.distance_to(Point(x, y)) < radius)
}

// What's painted over a ghost on purpose: the crab, the pins, the markers, the pearl and the paths.
fn is_covered(game: Game, bead: Point) -> Bool {
  (tiles, yarn) = (mosaic.tiles(game.reef, game.crab.yarn), game.crab.yarn)
  cords = game.level.ledges.filter(ledge => ledge.ground != :rock)
  is_behind_crab(game, bead)
    or cords.any(cord => bead.distance_to(cord.fold(0).nearest_to(bead)) < 12.0)
    or mosaic.markers(yarn).any(marker => bead.distance_to(tiles[marker.along].center()) < 24.0)
    or bead.distance_to(game.level.pearl) < 40.0
    or game.plans().any(plan => plan.flight.path.any(dot => bead.distance_to(dot) < 9.0))
}

fn is_dark(color: TestColor) -> Bool { max(color.r, max(color.g, color.b)) < 130 }

// Reads each bead that isn't covered, which has to have something dark on both sides to set it off.
fn plain_beads(tab: BrowserTab, game: Game) -> List<Bead> {
  camera = view_at_rest(tab, game, 1280, 720)
  ghost = game.reef.shape(game.crab.hint(game.reef) else panic("there's no ghost"))
  (stitches, working) = (ghost.segments(), game.crab.yarn.working_row())
  var found = List<Bead>()
  for i in 0..stitches {
    bead = ghost.at((F64(i) + 0.5) / F64(stitches))
    if is_covered(game, bead) { continue }
    up = (ghost.points[i + 1] - ghost.points[i]).unit().upright()
    across = List
      .filled_by(25, step => camera.on_screen(bead + up * F64(step - 12) / 2.0))
      .map(at => tab.color_at(css("canvas"), at.x, at.y))
    order = if working?.way == :left { stitches - 1 - i } else { i }
    wanted = if order < (working?.made else 0) { Bead.lit } else { Bead.waiting }
    expect bead_of(across[12]) == wanted and across[..12].any(is_dark) and across[13..].any(is_dark)
    found.push(wanted)
  }

  found
}

// Whether the ghost has a bead that's on one of these tiles, with nothing painted over it.
fn crosses(game: Game, tiles: [mosaic.Tile]) -> Bool {
  ghost = game.reef.shape(game.crab.hint(game.reef) else return false)
  beads = List.filled_by(ghost.segments(), i => ghost.points[i].toward(ghost.points[i + 1], 0.5))
  tiles.any(tile => {
    outline = Curve {
      points: [tile.first.foot, tile.first.head, tile.second.head, tile.second.foot],
    }

    beads.any(bead => outline.encloses(bead) and not is_covered(game, bead))
  })
}

test "every pattern's ghost is plain over bright tiles and white ones, with a marker or without" {
  set_time_limit(400s)

  // These begin with a hump, stairs, a curl and a frill.
  level =
    each(levels.jelly_tide(), levels.stair_stitch(), levels.over_the_top(), levels.pincushion())
  legs = [to_first_pin(level), :pace(5), :left(12), each(Leg.mark, Leg.wait(1))]
  game = played(level, legs)
  tiles = mosaic.tiles(game.reef, game.crab.yarn)
  expect crosses(game, tiles[game.bleached() + 12..]) and crosses(game, tiles[..tiles.size - 12])
  tab = played_by_keys(level, legs)
  bright = plain_beads(tab, game)
  expect bright.has(:lit) and bright.has(:waiting)

  // This leaves only the row in hand bright.
  tab.resize(320, 240)
  wait(1s * (game.lead() - 12) / level.bleach_speed - 3s)
  expect plain_beads(tab, game) == bright and lead(tab) == "Bleach 12 behind"
}

test "the ghosts of a curl's first two rows show over the tiles of a hump that has grown past it" {
  set_time_limit(400s)
  to_the_curl: List<Leg> = [
    :right(2), :pace(5), :left(13), :make(:hook), :right(24), :right(1), :mark, :right(13),
    :left(16), :mark, :left(1), :right(1), :mark, :right(20), :pace(8), :left(47), :make(:drop),
    :right(2),
  ]
  tab = played_by_keys(levels.binding_off(), to_the_curl)
  expect yarn_sum(tab) == "710 in reef + 50 on ball = 760"
  expect plain_beads(tab, played(levels.binding_off(), to_the_curl)).size >= 5
  hold(tab, "left", 1s)
  hold(tab, "right", 500ms)
  expect yarn_sum(tab) == "726 in reef + 34 on ball = 760"
  beads = plain_beads(tab, played(levels.binding_off(), to_the_curl + [Leg.left(10), :right(6)]))
  expect beads.has(:lit) and beads.has(:waiting)
}

test "a curl's ghost shows over eleven rows of stairs, from pin to pin" {
  set_time_limit(400s)
  legs: List<Leg> = [:right(2), :pace(11), :left(35), :make(:hook), :left(5), :right(3)]
  tab = played_by_keys(levels.binding_off(), legs)
  expect yarn_sum(tab) == "545 in reef + 215 on ball = 760"
  expect plain_beads(tab, played(levels.binding_off(), legs)).size >= 3
}

// Looks over a patch that's large enough to hold one of a path's dots.
fn any_seen(tab: BrowserTab, x: F64, y: F64, is_wanted: fn(TestColor) -> Bool) -> Bool {
  36.any_below(i => is_wanted(seen_at(tab, x + F64(i % 6) * 3.0, y + F64(i / 6) * 3.0)))
}

test "a fling's dots are red while it would fall short, and gold once it would land" {
  tab = open_game()
  choose_level(tab, "Frogging")

  // From the pin at (480, 480), one row throws the crab 48 up and three rows 72 up.
  hold(tab, "right", 2s)
  expect any_seen(tab, 550, 426, color => color.r > 230 and color.g < 120)
  hold(tab, "left", 1500ms)
  hold(tab, "right", 2500ms)
  expect any_seen(tab, 650, 402, color => color.r > 230 and color.g > 200)
}

test "a drop that the ball can't pay for has a gray path and a label, and its key does nothing" {
  set_time_limit(240s)
  tab = played_by_keys(levels.parasol(), [:right(4), :pace(10), :right(26)])
  enlarge(tab)

  // The drop is from (536, 379) to (544, 570).
  expect any_seen(tab, 530, 520, is_gray) and is_gray(seen_at(tab, 438, 449))
  expect move_buttons(tab)[1] == "unlit: Drop, needs 12 stitches"
  hold(tab, "down", 1s)
  expect tab.is_visible(role(:img, "The crab is on a ledge with 10 rows"))
  expect yarn_sum(tab) == "399 in reef + 1 on ball = 400"
}

test "a refused move's label gives its whole cost, and not what the ball is short by" {
  game = played(levels.parasol(), [:right(4), :pace(10), :right(26)])
  refused = game.plans().filter(plan => plan.verdict == :refused)
  expect refused.map(plan => price(plan.flight)) == ["↓ Drop needs 12 stitches"]
}
