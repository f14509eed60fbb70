// The routes are proved on the rules alone. These play them as a person would, so that a level
// can't be made unfinishable by the keys, the session's clock or the browser's arithmetic.
import test_tabs { css, wait }
import ./helpers/keys { played_by_keys }
import ./rules/levels

with test_tabs

test "each level can be finished through the keys, with its pearl" {
  set_time_limit(300s)
  level = levels.all[each(0..levels.all.size)]
  tab = played_by_keys(level, level.route)
  wait(1s)
  expect tab.is_visible("Cool water!") and tab.has_text(css(".ending"), "with the pearl")
  tab.press("l")
  expect tab.texts(css(".levels .finished.pearl b")) == [level.name]
}

// On any other level, a tight ball takes the same keys and has stitches to spare.
test "each level with its own tight route or cut can be finished through the keys on that ball" {
  set_time_limit(300s)
  level = each(levels.all.filter(listed => listed.tight_route is not none or listed.tight_cut < 30))
  tab = played_by_keys(level, level.route_for(true), is_tight: true)
  wait(1s)
  tab.press("l")
  expect tab.texts(css(".levels .finished.pearl b")) == [level.name]
  expect tab.has_text(css(".levels .finished"), "pearl, knot")
}
