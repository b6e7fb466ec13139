// The switch, "Slide panes along", and the moves that it changes.
import test_tabs { BrowserTab, css, open_tab }
import ../testing/player {
  click_both, disturbed, held, hint, name_of, slot, slot_color, socket, verdict,
}
import ../testing/visits { open_full_frame }

with test_tabs

const switch = "Slide panes along"

fn open_sliding() -> BrowserTab {
  tab = open_full_frame()
  tab.click(switch)
  tab
}

test "a pane slides clockwise, and the others make room" {
  tab = open_sliding()
  click_both(tab, socket("A3"), socket("A7"))
  expect held(tab, "A3", "A7") == "A4 A5 A6 A7 A3"
  expect verdict(tab) == "25 of 30 found their way home"
}

test "with the switch off, or off again, the same move is a swap" {
  tab = open_full_frame()
  for _ in 0..each(0, 2) { tab.click(switch) }
  click_both(tab, socket("A3"), socket("A7"))
  expect held(tab, "A3", "A7") == "A7 A4 A5 A6 A3"
  expect verdict(tab) == "28 of 30 found their way home"
}

test "a pane slides anticlockwise and back, and one Undo takes back each slide" {
  tab = open_sliding()
  click_both(tab, socket("C10"), socket("C8"))
  expect held(tab, "C8", "C10") == "C10 C8 C9"
  click_both(tab, socket("C8"), socket("C10"))
  expect disturbed(tab) == ""
  tab.click("Undo")
  expect held(tab, "C8", "C10") == "C10 C8 C9"
  tab.click("Undo")
  expect disturbed(tab) == "" and tab.is_disabled("Undo")
}

test "a slide never takes the short way across the keystone" {
  tab = open_sliding()
  click_both(tab, socket("A2"), socket("A11"))
  expect held(tab, "A1", "A12") == "A1 A3 A4 A5 A6 A7 A8 A9 A10 A11 A2 A12"
  expect verdict(tab) == "20 of 30 found their way home"
}

test "a drag, two clicks and the keyboard all slide the pane that was chosen first" {
  tab = open_sliding()
  match each("drag", "clicks", "keys") {
    "drag" => tab.drag(socket("B5"), socket("B8"))
    "clicks" => click_both(tab, socket("B5"), socket("B8"))
    else => {
      tab.focus(socket("B5"))
      for key in ["enter", "right", "right", "right", "enter"] { tab.press(key) }
    }
  }

  expect held(tab, "B5", "B8") == "B6 B7 B8 B5"
  click_both(tab, socket("C5"), socket("C6"))
  expect held(tab, "C5", "C6") == "C6 C5" and disturbed(tab) == "B5 B6 B7 B8 C5 C6"
}

test "a gap shifts as a pane would, and the crate is left alone" {
  tab = open_sliding()
  click_both(tab, socket("A5"), slot(8))
  click_both(tab, socket("A3"), socket("A7"))
  expect held(tab, "A3", "A7") == "A4 - A6 A7 A3"
  expect name_of(slot_color(tab, 8)) == "A5" and tab.count(css(".slot rect")) == 1
}

test "a move into a gap, from the crate or to another ring doesn't slide" {
  tab = open_sliding()
  click_both(tab, socket("A5"), slot(8))
  (first, second) = each(("A8", "A5"), ("A5", "A8"))
  click_both(tab, socket(first), socket(second))
  expect held(tab, "A5", "A8") == "A8 A6 A7 -"

  click_both(tab, slot(8), socket("A3"))
  expect held(tab, "A3", "A3") == "A5" and name_of(slot_color(tab, 8)) == "A3"
  click_both(tab, socket("A10"), socket("C7"))
  expect held(tab, "A10", "A10") == "C7" and held(tab, "C7", "C7") == "A10"
  expect disturbed(tab) == "A3 A5 A8 A10 C7"
}

test "a slide steps over an anchor, and can't end on one" {
  tab = open_sliding()
  tab.drag(socket("B2"), socket("B9"))
  expect disturbed(tab) == "" and tab.is_disabled("Undo") and tab.has_text(css(".hint"), "riveted")
  tab.drag(socket("B2"), socket("B6"))
  expect held(tab, "B2", "B6") == "B3 B5 B4 B6 B2" and disturbed(tab) == "B2 B3 B5 B6"
}

test "flipping the switch moves no glass, isn't a move, and leaves the chosen pane chosen" {
  tab = open_full_frame()
  glass = tab.bounding_boxes(css("#frame, .crate"))
  tab.click(socket("A3"))
  tab.press_in(switch, "space")
  expect disturbed(tab) == "" and tab.is_disabled("Undo")
  expect tab.bounding_boxes(css("#frame, .crate")) == glass

  tab.click(socket("A7"))
  expect held(tab, "A3", "A7") == "A4 A5 A6 A7 A3"

  // The shortcut works with the focus on the switch, and takes back the slide and not the flip.
  tab.click(switch)
  tab.press("ctrl+z")
  expect disturbed(tab) == "" and not tab.is_checked(switch)
}

test "the switch stays as it's set from window to window, and a reload turns it off" {
  expect not open_tab("/").is_checked(switch)
  tab = open_sliding()
  for step in ["Let the sun in", "Open the next crate", "Your map", "Workshop"] { tab.click(step) }
  expect tab.is_checked(switch)
  tab.reload()
  expect tab.is_visible("Window 2 · Gentle steps of 12°") and not tab.is_checked(switch)
}

test "a reload keeps a slide" {
  tab = open_sliding()
  click_both(tab, socket("A3"), socket("A7"))
  tab.reload()
  expect held(tab, "A3", "A7") == "A4 A5 A6 A7 A3" and disturbed(tab) == "A3 A4 A5 A6 A7"
}

test "only a full frame's line under the crate follows the switch" {
  tab = open_sliding()
  expect hint(tab) == "All set. Slide any that looks out of step."
  tab.click(switch)
  expect hint(tab) == "All set. Swap any two that look out of step."
  tab.click(switch)
  click_both(tab, socket("A5"), slot(1))
  expect hint(tab) == "1 to set. Drag, or pick a pane and a place."
}
