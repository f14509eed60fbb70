// What the page keeps in the browser, and what it makes of results that are old or damaged.
import json
import test_tabs { BrowserTab, css }
import ./helpers/keys { finish_first_level, go_beat_by_beat, hold, hold_for_beats }
import ./helpers/tabs {
  all_listed, card_has_knot, choose_level, flip_tight_ball, listed, open_game, open_page, yarn_sum,
}
import ./progress { Best, Progress }

with test_tabs

test "finishing a level leads to the next, and is remembered" {
  set_time_limit(120s)
  tab = open_game()
  finish_first_level(tab)

  // That's 102 beats of pacing, 16 back up the fold, 2 to hook, and 21 along the shelf.
  expect tab.is_visible("Cool water!") and tab.is_visible("11.8 s, without the pearl.")
  tab.press("enter")
  expect tab.texts(css("h1")) == ["2 Stair Stitch"] and not tab.is_visible("Cool water!")
  tab.reload()
  expect tab.is_visible("Continue at level 2")
  expect all_listed(tab)[..2] == ["Best 11.8 s", "Not finished"]
  tab.click("Levels")
  expect tab.is_visible("0 of 13 pearls")
}

test "the list counts the pearls that have been saved" {
  tab = open_game()
  tab.store(:local, "progress", `{"finished":{"Frogging":{"beats":90,"has_pearl":true}}}`)
  expect all_listed(tab)[2..5] == ["Not finished", "Best 7.5 s, pearl", "Not finished"]
  tab.click("Levels")
  expect tab.is_visible("1 of 13 pearls")
}

test "a player who had finished the ten old levels keeps them, and has three new ones to play" {
  old_levels = [
    "Casting On", "Stair Stitch", "Over the Top", "Frogging", "Short Ball", "Pincushion",
    "Buying Time", "Parasol", "Jelly Tide", "Binding Off",
  ]
  bests =
    List.filled_by(10, i => "\"{old_levels[i]}\":\{\"beats\":{12 * (i + 1)},\"has_pearl\":true}")
  tab = open_game()
  tab.store(:local, "progress", "\{\"finished\":\{{bests.join(",")}}}")
  tab.reload()
  expect tab.is_visible("Continue at level 10")
  results = all_listed(tab)
  expect results[..9] == List.filled_by(9, i => "Best {i + 1}.0 s, pearl")
  expect results[9..] == ["Not finished", "Not finished", "Not finished", "Best 10.0 s, pearl"]
  tab.click("Levels")
  expect tab.is_visible("10 of 13 pearls")
  tab.click(css(".levels b", text: "Binding Off"))
  expect tab.texts(css("h1")) == ["13 Binding Off"]
}

test "a result for a level that the game doesn't have counts for nothing, and is kept" {
  set_time_limit(120s)
  saved = `{"finished":{"Seam":{"beats":60,"has_pearl":true},"Casting On":{"beats":600,"has_pearl":true},"Over the Top":{"beats":300,"has_pearl":false}}}`
  tab = open_page()
  tab.store(:local, "progress", saved)
  tab.reload()
  expect tab.is_visible("Continue at level 2")
  tab.click("Levels")
  expect tab.is_visible("1 of 13 pearls")
  tab.click(css(".levels b", text: "Casting On"))
  finish_first_level(tab)
  expect tab.is_visible("11.8 s, without the pearl.")
  expect listed(tab, "Casting On") == "Best 11.8 s, pearl"
  kept = json.decode<Progress>(tab.stored(:local, "progress") else panic("nothing is saved"))
  expect kept.finished.get("Seam") == Best { beats: 60, has_pearl: true }
  expect tab.stored_keys(:local) == ["progress"]
}

test "a result from before there were knots has none, and keeps its time when it gets one" {
  set_time_limit(240s)
  tab = open_game()
  tab.store(:local, "progress", `{"finished":{"Casting On":{"beats":95,"has_pearl":false}}}`)
  tab.reload()
  expect listed(tab, "Casting On") == "Best 7.9 s"
  flip_tight_ball(tab)
  choose_level(tab, "Casting On")
  go_beat_by_beat(tab)
  hold_for_beats(tab, [
    ("right", 24), ("left", 19), ("right", 23), ("left", 28), ("right", 34), ("left", 31),
  ])
  hold_for_beats(tab, [("right", 16), ("up", 2), ("right", 21)])
  expect yarn_sum(tab) == "183 in reef + 7 on ball = 190"
  expect listed(tab, "Casting On") == "Best 7.9 s, pearl, knot"
}

test "a usual finish keeps a knot that another tab earned during the try" {
  set_time_limit(120s)
  tab = open_game()
  knotted = `{"finished":{"Casting On":{"beats":200,"has_pearl":false,"has_knot":true}}}`
  tab.store(:local, "progress", knotted, is_heard: false)
  finish_first_level(tab)
  expect not card_has_knot(tab) and listed(tab, "Casting On") == "Best 11.8 s, knot"
}

fn listed_after_reload(tab: BrowserTab) -> List<Text> {
  tab.reload()
  ["Casting On", "Frogging", "Zigzag"].map(name => listed(tab, name))
}

test "a damaged result costs no other level its own, now or after later finishes" {
  set_time_limit(240s)
  tab = open_game()
  damaged = `{"finished":{"Frogging":{"beats":"x","has_pearl":true},"Zigzag":{"beats":300,"has_pearl":true,"has_knot":true}}}`
  zigzag = "Best 25.0 s, pearl, knot"
  tab.store(:local, "progress", damaged)
  expect listed_after_reload(tab) == ["Not finished", "Not finished", zigzag]
  tab.click("Levels")
  expect tab.is_visible("1 of 13 pearls")
  tab.click(css(".levels b", text: "Casting On"))
  finish_first_level(tab)
  expect listed_after_reload(tab) == ["Best 11.8 s", "Not finished", zigzag]

  // This way through misses the pearl, so Frogging could only have one by a guess.
  choose_level(tab, "Frogging")
  hold(tab, "right", 1500ms)
  hold(tab, "left", 1500ms)
  hold(tab, "right", 1750ms)
  tab.press("space")
  hold(tab, "right", 4s)
  expect listed_after_reload(tab) == ["Best 11.8 s", "Best 7.1 s", zigzag]
  expect tab.stored(:local, "progress.replaced") == damaged
}

test "text that was cut short keeps its whole results, and is kept aside at the next finish" {
  set_time_limit(120s)
  damaged = `{"finished":{"Zigzag":{"beats":300,"has_pearl":true},"Frogging":{"beats":9`
  tab = open_game()
  tab.store(:local, "progress", damaged, is_heard: false)
  finish_first_level(tab)
  expect listed_after_reload(tab) == ["Best 11.8 s", "Not finished", "Best 25.0 s, pearl"]
  expect tab.stored(:local, "progress.replaced") == damaged
}

test "if nothing can be read, the results start afresh and the old text is kept aside" {
  set_time_limit(120s)
  damaged = each("no results", `{"finished":{"Frogging":{"beats":"x","has_pearl":true}}}`)
  tab = open_game()
  tab.store(:local, "progress", damaged)
  finish_first_level(tab)
  expect listed_after_reload(tab) == ["Best 11.8 s", "Not finished", "Not finished"]
  expect tab.stored(:local, "progress.unread") == damaged
}
