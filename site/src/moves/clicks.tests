// What a click on one place and then on another does.
import test_tabs { open_tab }
import ../testing/player {
  click_both, hint, is_only_choice, slot, slot_color, socket, socket_color,
}

with test_tabs

test "a pane and a gap can be chosen in either order" {
  tab = open_tab("/")
  (first, second) = (slot_color(tab, 1), slot_color(tab, 2))
  tab.click(slot(1))
  expect hint(tab) == "Now choose where it goes."
  tab.click("Spoke 2, inner ring: empty")
  tab.click("Spoke 7, outer ring: empty")
  expect hint(tab) == "Now choose the pane that goes there."
  tab.click(slot(2))
  expect socket_color(tab, "A2") == first and socket_color(tab, "C7") == second
  expect slot_color(tab, 1) is none and slot_color(tab, 2) is none
  expect hint(tab).starts_with("28 to set.")
}

test "panes in the frame can be swapped, replaced and put back" {
  tab = open_tab("/")
  (a, b, c) = (slot_color(tab, 1), slot_color(tab, 2), slot_color(tab, 3))
  click_both(tab, slot(1), socket("A2"))
  click_both(tab, slot(2), socket("A3"))
  click_both(tab, socket("A2"), socket("A3"))
  expect socket_color(tab, "A2") == b and socket_color(tab, "A3") == a
  click_both(tab, slot(3), socket("A2"))
  expect socket_color(tab, "A2") == c and slot_color(tab, 3) == b
  click_both(tab, socket("A3"), slot(2))
  expect socket_color(tab, "A3") is none and slot_color(tab, 2) == a
}

test "a change of mind moves nothing" {
  tab = open_tab("/")
  first = slot_color(tab, 1)
  click_both(tab, slot(1), slot(2))
  expect slot_color(tab, 1) == first and is_only_choice(tab, slot(2))
  click_both(tab, slot(2), socket("A2"))
  tab.click(socket("A3"))
  expect socket_color(tab, "A2") is none and is_only_choice(tab, socket("A3"))
}

test "an anchor says why it won't move, and the chosen pane stays chosen" {
  tab = open_tab("/")
  held = slot_color(tab, 1)
  click_both(tab, slot(1), "Spoke 1, inner ring: anchor")
  expect hint(tab) == "That pane is riveted in. Match the others to it."
  expect socket_color(tab, "A1") == "#f09fb8ff"
  tab.click(socket("A2"))
  expect socket_color(tab, "A2") == held
}
