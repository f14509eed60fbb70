import test_tabs { css }
import ./helpers/tabs { open_game }

test "the help says how much shorter a tight ball is" with test_tabs {
  tab = open_game()
  tab.press("p")
  expect tab.has_text(css("dialog"), "your ball is 30 stitches shorter, or nearly 30 where a level")
}
