// The page as a whole. README.md says where each other kind of test belongs.
import test_tabs { css, open_tab }
import ./rules/design
import ./testing/player { click_both, hint, restore, socket, socket_color, summary, verdict }
import ./testing/visits { open_after }

with test_tabs

test "the page opens on six anchors and a crate of thirty panes" {
  tab = open_tab("/")
  expect tab.count(css(".socket:not(.vacant)")) == 6 and tab.count(css(".slot rect")) == 30
  expect socket_color(tab, "A1") == "#f09fb8ff"
  expect socket_color(tab, "C12") == "#9f679aff"
}

test "README.md's example goes as it's told" {
  set_time_limit(120s)
  tab = open_tab("/")
  restore(tab, design.opening)
  expect hint(tab) == "All set. Swap any two that look out of step."
  click_both(tab, socket("A6"), socket("A7"))

  expect verdict(tab) == "28 of 30 found their way home" and tab.count(css(".shadow")) == 2
  expect tab.texts(css(".mistakes li")) == ["A6 ↔ A7"]
  expect tab.texts(css(".next hgroup > *")) == ["Next · Gentle steps of 12°", "Olive into sky"]

  tab.click("See your map")
  expect summary(tab) == "Your widest open mix-up is between hues 30° apart, in green and jade."
  expect tab.texts(css(".mixups p")) == ["Green 150° and jade 180° · 30° apart · window 1"]
  expect tab.is_enabled("Try again")

  click_both(tab, "Back to the workshop", "Open the next crate")
  expect tab.is_visible("Window 2 · Gentle steps of 12°")
}

test "random use breaks nothing" {
  set_time_limit(120s)
  open_after(["A2 ↔ A3"]).run_random_steps(60)
}
