// What the page makes of saved results that can't all be read.
import test_tabs { BrowserTab, css }
import ./helpers/keys { finish_first_level, hold }
import ./helpers/tabs { choose_level, listed, open_game }

with test_tabs

fn listed_after_reload(tab: BrowserTab) -> List<Text> {
  tab.reload()
  ["Casting On", "Frogging", "Zigzag"].map(name => listed(tab, name))
}

test "a damaged result costs no other level its own, now or after later finishes" {
  set_time_limit(240s)
  tab = open_game()
  damaged = `{"finished":{"Frogging":{"beats":"x","has_pearl":true},"Zigzag":{"beats":300,"has_pearl":true,"has_knot":true}}}`
  zigzag = "Best 25.0 s, pearl, knot"
  tab.store(:local, "progress", damaged)
  expect listed_after_reload(tab) == ["Not finished", "Not finished", zigzag]
  tab.click("Levels")
  expect tab.is_visible("1 of 13 pearls")
  tab.click(css(".levels b", text: "Casting On"))
  finish_first_level(tab)
  expect listed_after_reload(tab) == ["Best 11.8 s", "Not finished", zigzag]

  // This way through misses the pearl, so Frogging could only have one by a guess.
  choose_level(tab, "Frogging")
  hold(tab, "right", 1500ms)
  hold(tab, "left", 1500ms)
  hold(tab, "right", 1750ms)
  tab.press("space")
  hold(tab, "right", 4s)
  expect listed_after_reload(tab) == ["Best 11.8 s", "Best 7.1 s", zigzag]
  expect tab.stored(:local, "progress.replaced") == damaged
}

test "text that was cut short keeps its whole results, and is kept aside at the next finish" {
  set_time_limit(120s)
  damaged = `{"finished":{"Zigzag":{"beats":300,"has_pearl":true},"Frogging":{"beats":9`
  tab = open_game()
  tab.store(:local, "progress", damaged, is_heard: false)
  finish_first_level(tab)
  expect listed_after_reload(tab) == ["Best 11.8 s", "Not finished", "Best 25.0 s, pearl"]
  expect tab.stored(:local, "progress.replaced") == damaged
}

test "if nothing can be read, the results start afresh and the old text is kept aside" {
  set_time_limit(120s)
  damaged = each("no results", `{"finished":{"Frogging":{"beats":"x","has_pearl":true}}}`)
  tab = open_game()
  tab.store(:local, "progress", damaged)
  finish_first_level(tab)
  expect listed_after_reload(tab) == ["Best 11.8 s", "Not finished", "Not finished"]
  expect tab.stored(:local, "progress.unread") == damaged
}
