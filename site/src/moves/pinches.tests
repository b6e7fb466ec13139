// Two fingers never move or choose glass.
import test_tabs { css, wait }
import ../testing/hand { middle_of, open_bench, press_along, toward }
import ../testing/player { click_both, disturbed, has_no_choice, held, slot, socket, verdict }
import ../testing/sessions { full_frame }

with test_tabs

test "a pinch moves and chooses nothing, on the frame or the crate" {
  set_time_limit(120s)
  (is_full, delay) = each((true, 0ms), (true, 100ms), (false, 0ms))
  tab = open_bench(:finger, if is_full { some(full_frame()) } else { none })
  places = if is_full { [socket("B6"), socket("B2")] } else { [slot(14), slot(17)] }
  spots = places.map(place => middle_of(tab, place))
  for finger, (x, y) in spots {
    tab.finger_down(css("html"), x, y, finger: finger + 1)
    wait(delay)
  }

  for finger, spot in spots {
    (x, y) = toward(spot, spots[1 - finger], -45.0)
    tab.finger_move(css("html"), x, y, finger: finger + 1)
  }

  for finger in [1, 2] { tab.finger_up(finger: finger) }

  expect tab.is_disabled("Undo") and has_no_choice(tab)
  if is_full { expect verdict(tab) == "Every pane is home" }
}

test "a second finger sends a carried pane back, and the next drag works" {
  set_time_limit(120s)
  lifts = each([1, 2], [2, 1])
  tab = open_bench(:finger, full_frame())
  (c4, c5) = (middle_of(tab, socket("C4")), middle_of(tab, socket("C5")))
  (c6, c9) = (middle_of(tab, socket("C6")), middle_of(tab, socket("C9")))
  tab.finger_down(css("html"), c4.0, c4.1)
  tab.finger_move(css("html"), c6.0, c6.1)
  expect tab.count(css(".carried")) == 1
  tab.finger_down(css("html"), c9.0, c9.1, finger: 2)
  expect tab.count(css(".carried, .lifted, .target")) == 0
  for finger in lifts { tab.finger_up(finger: finger) }

  expect tab.is_disabled("Undo") and has_no_choice(tab)
  press_along(tab, :finger, [c4, c5])
  expect disturbed(tab) == "C4 C5"
}

test "the keyboard and a mouse still move glass while two fingers rest on the frame" {
  tab = open_bench(:finger, full_frame())
  for finger, label in ["B6", "B2"] {
    (x, y) = middle_of(tab, socket(label))
    tab.finger_down(css("html"), x, y, finger: finger + 1)
  }

  if each("keys", "mouse") == "keys" {
    tab.focus(socket("C4"))
    for key in ["enter", "right", "enter"] { tab.press(key) }
  } else {
    click_both(tab, socket("C4"), socket("C5"))
  }

  for finger in [1, 2] { tab.finger_up(finger: finger) }

  expect held(tab, "C4", "C5") == "C5 C4" and disturbed(tab) == "C4 C5" and has_no_choice(tab)
}
