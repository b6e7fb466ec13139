// Moving glass with the keyboard.
import test_tabs { css, open_tab }
import ../testing/player { slot, slot_color, socket, socket_color }

with test_tabs

test "a pane can be set with the keyboard alone" {
  tab = open_tab("/")
  wanted = slot_color(tab, 8)
  tab.focus(slot(1))
  for key in ["left", "right", "down", "enter", "shift+tab"] { tab.press(key) }
  expect tab.is_focused(socket("A2"))

  // This goes out to the rim and stops there, and then anticlockwise past the top.
  for key in ["up", "up", "up", "left", "left", "left", "space"] { tab.press(key) }
  expect socket_color(tab, "C11") == wanted

  tab.press("tab")
  expect tab.is_focused(slot(8))
}

test "the arrow keys go clockwise and inward, and follow the crate's columns at either width" {
  tab = open_tab("/")
  tab.resize(each(390, 1280), 800)
  tab.focus(socket("C12"))
  for key in ["right", "right", "down", "down", "down"] { tab.press(key) }
  expect tab.is_focused(socket("A2"))

  tab.press_in(slot(24), "up")
  (from, to) = (tab.bounding_box(slot(24)), tab.bounding_box(css(":focus")))
  expect to.x == from.x and from.height < from.y - to.y < 2.0 * from.height
}
