// Whether one press is a click, a drag or nothing, where a hand is likely to be misread.
import test_tabs { BrowserTab, css, wait }
import ../testing/hand { middle_of, open_bench, press_along, toward }
import ../testing/player {
  disturbed, has_no_choice, is_only_choice, slot, slot_color, socket, socket_color, verdict,
}
import ../testing/sessions { full_frame }
import ../testing/visits { Device }

with test_tabs

fn open_and_nudge_a4(pixels: F64) -> BrowserTab {
  tab = open_bench(:finger, full_frame(swaps: "A4 ↔ A5, C8 ↔ C9"))
  start = middle_of(tab, socket("A4"))
  press_along(tab, :finger, [start, toward(start, middle_of(tab, socket("A5")), pixels)])
  tab
}

test "a finger's drag of 14 px swaps two panes, and leaves neither chosen" {
  tab = open_and_nudge_a4(14.0)
  expect disturbed(tab) == "C8 C9" and has_no_choice(tab)
  tab.tap(socket("C8"))
  tab.tap(socket("C9"))
  expect verdict(tab) == "Every pane is home"
}

test "a finger that rolls 10 px chooses the pane that it touched" {
  tab = open_and_nudge_a4(10.0)
  expect disturbed(tab) == "A4 A5 C8 C9" and is_only_choice(tab, socket("A4"))
}

test "a steady tap near a pane's edge chooses that pane" {
  tab = open_bench(:finger, full_frame())
  for (x, y, label) in [(123.0, 197.0, "B11"), (116.0, 324.0, "B8"), (253.0, 192.0, "B2")] {
    press_along(tab, :finger, [(x, y)])
    expect is_only_choice(tab, socket(label))
    tab.press("escape")
  }
}

test "a click that slips off a pane is still a click on it" {
  set_time_limit(120s)
  pixels = each(4.0, 6.0, 11.0)
  tab = open_bench(:mouse, full_frame(swaps: "A4 ↔ C4"))
  tab.click(socket("C4"))
  press_along(tab, :mouse, [(493.0, 409.0), (493.0, 409.0 - pixels)])
  expect verdict(tab) == "Every pane is home"
}

test "a click that slips off a gap is still a click on it" {
  set_time_limit(120s)
  pixels = each(4.0, 6.0, 11.0)
  tab = open_bench(:mouse, none)
  first = slot_color(tab, 1)
  tab.click(slot(1))
  press_along(tab, :mouse, [(493.0, 409.0), (493.0, 409.0 - pixels)])
  expect socket_color(tab, "A4") == first and slot_color(tab, 1) is none
}

test "a press at a slot's edge is a click after 6 or 12 px, and a drag after 20" {
  set_time_limit(120s)
  device = each(Device.all)
  tab = open_bench(device, none)
  (first, second) = (slot_color(tab, 1), slot_color(tab, 2))
  box = tab.bounding_box(slot(1))
  (x, y) = (box.x + box.width - 2.0, box.y + box.height / 2.0)
  for pixels in [6.0, 12.0] {
    press_along(tab, device, [(x, y), (x + pixels, y)])
    expect tab.is_disabled("Undo") and is_only_choice(tab, slot(1))
    tab.press("escape")
  }

  press_along(tab, device, [(x, y), (x + 20.0, y)])
  expect slot_color(tab, 1) == second and slot_color(tab, 2) == first and has_no_choice(tab)
}

test "the second half of a double press on a button chooses no glass that has come in its place" {
  device = each(Device.all)
  tab = open_bench(device, full_frame())
  expect verdict(tab) == "Every pane is home"
  tab.resize(1280, 800)
  wait(1s)
  (x, y) = middle_of(tab, "Open the next crate")
  if device == :finger {
    for _ in 0..2 { press_along(tab, device, [(x + 30.0, y)]) }
  } else {
    tab.point_at(css("html"), x + 30.0, y)
    tab.double_click(css("html"))
  }

  expect tab.count(css(".slot rect")) == 30 and has_no_choice(tab)
  wait(1s)
  press_along(tab, device, [(x + 30.0, y)])
  expect tab.count(css(".slot[aria-pressed=true]")) == 1
}

test "from the stone, a tap goes to the place beside it, but a drag or a mouse does nothing" {
  set_time_limit(120s)
  device = each(Device.all)
  tab = open_bench(device, none)
  box = tab.bounding_box(slot(1))
  stone = (box.x - 2.0, box.y + box.height / 2.0)
  press_along(tab, device, [stone, middle_of(tab, socket("C7"))])
  expect tab.is_disabled("Undo") and has_no_choice(tab)

  press_along(tab, device, [stone])
  expect if device == :finger { is_only_choice(tab, slot(1)) } else { has_no_choice(tab) }
}

test "a press is nothing if it's of the right button, or the workshop is left before its release" {
  tab = open_bench(:mouse, none)
  tab.right_click(slot(1))
  expect has_no_choice(tab)

  tab.hover(slot(1))
  tab.pointer_down()
  for room in ["Your map", "Workshop"] { tab.press_in(room, "enter") }

  tab.pointer_up()
  expect has_no_choice(tab)
}
