// How far back Undo reaches.
import test_tabs { css, open_tab }
import ../testing/player {
  click_both, disturbed, has_no_choice, hint, is_only_choice, slot, slot_color, socket,
  socket_color,
}
import ../testing/sessions { dealt_after, flawless, full_frame }
import ../testing/visits { open_with, save_unheard }

with test_tabs

test "Undo takes back one move at a time, and Escape puts a pane down" {
  tab = open_tab("/")
  (first, second) = (slot_color(tab, 1), slot_color(tab, 2))
  click_both(tab, slot(1), socket("A2"))
  click_both(tab, slot(2), socket("A2"))
  tab.click("Undo")
  expect socket_color(tab, "A2") == first and slot_color(tab, 2) == second
  tab.press("ctrl+z")
  expect slot_color(tab, 1) == first and tab.is_disabled("Undo")

  tab.click(slot(1))
  tab.press("escape")
  tab.click(socket("A2"))
  expect socket_color(tab, "A2") is none
}

test "Undo doesn't reach into a window that another copy of the page has dealt" {
  tab = open_tab("/")
  click_both(tab, slot(1), socket("A2"))
  click_both(tab, slot(2), socket("A3"))
  save_unheard(tab, dealt_after([flawless]))
  tab.click("Undo")
  expect tab.texts(css(".eyebrow")) == ["Window 2 · Gentle steps of 12°"]
  expect tab.count(css(".slot rect")) == 30
  expect tab.is_disabled("Undo")
}

test "Ctrl+Z does nothing on the map, and in the workshop it also puts a chosen pane down" {
  tab = open_with(:mouse, full_frame())
  for label in ["A2", "A3", "C5"] { tab.click(socket(label)) }

  tab.click("Your map")
  tab.press("ctrl+z")
  tab.click("Workshop")
  expect disturbed(tab) == "A2 A3" and is_only_choice(tab, socket("C5"))
  expect hint(tab) == "Now choose where it goes."

  tab.press("ctrl+z")
  expect disturbed(tab) == "" and has_no_choice(tab)
}
