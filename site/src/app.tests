// The page as a whole. README.md says where each other kind of test belongs.
import test_tabs { css, open_tab }
import ./testing/player { socket_color }
import ./testing/visits { open_after }

with test_tabs

test "the page opens on six anchors and a crate of thirty panes" {
  tab = open_tab("/")
  expect tab.count(css(".socket:not(.vacant)")) == 6 and tab.count(css(".slot rect")) == 30
  expect socket_color(tab, "A1") == "#f09fb8ff"
  expect socket_color(tab, "C12") == "#9f679aff"
}

test "random use breaks nothing" {
  set_time_limit(120s)
  open_after(["A2 ↔ A3"]).run_random_steps(60)
}
