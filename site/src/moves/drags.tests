// Where a dragged pane lands, and what ends a drag early.
import json
import test_tabs { BoundingBox, BrowserTab, css, open_tab, wait }
import ../rules/session { Session }
import ../testing/hand { middle_of }
import ../testing/player {
  click_both, disturbed, has_no_choice, held, is_only_choice, is_only_target, slot, slot_color,
  slots, socket, socket_color, verdict,
}
import ../testing/sessions { full_frame }
import ../testing/visits { open_full_frame, open_with, store_text }

with test_tabs

test "a pane can be dragged to the frame, across it and back to the crate" {
  tab = open_tab("/")
  (first, last) = (slot_color(tab, 1), slot_color(tab, 30))
  tab.drag(slot(1), socket("A5"))
  expect socket_color(tab, "A5") == first
  tab.drag(socket("A5"), socket("C8"))
  expect socket_color(tab, "C8") == first and socket_color(tab, "A5") is none
  tab.drag(socket("C8"), slot(30))
  expect slot_color(tab, 30) == first and socket_color(tab, "C8") == last
  expect has_no_choice(tab)
}

test "a drag moves the pane that was pressed, and puts down one that was chosen" {
  tab = open_with(:mouse, full_frame())
  tab.click(socket("C2"))
  tab.drag(socket("C6"), socket("C7"))
  expect held(tab, "C6", "C7") == "C7 C6" and disturbed(tab) == "C6 C7" and has_no_choice(tab)
}

test "a pane that's dropped on an anchor or on the wall goes back" {
  tab = open_tab("/")
  first = slot_color(tab, 1)
  tab.drag(slot(1), socket("C1"))
  expect tab.has_text(css(".hint"), "riveted in")
  tab.drag(slot(1), css("h1"))
  expect slot_color(tab, 1) == first and tab.count(css(".carried")) == 0
}

test "a finger can drag or tap, and an interrupted drag moves nothing" {
  tab = open_with(:finger, none)
  tab.resize(390, 800)
  first = slot_color(tab, 1)
  tab.finger_down(slot(1), 15.0, 20.0)
  tab.finger_move(css("#frame"), 101.0, 379.0)
  expect tab.count(css(".carried")) == 1 and is_only_target(tab, socket("C6"))
  tab.cancel_touch()
  expect tab.count(css(".carried, .target")) == 0 and slot_color(tab, 1) == first

  tab.finger_down(slot(1), 15.0, 20.0)
  tab.finger_move(css("#frame"), 101.0, 379.0)
  tab.finger_up()
  expect socket_color(tab, "C6") == first

  tab.tap(socket("C6"))
  tab.tap(socket("A6"))
  expect socket_color(tab, "A6") == first
}

test "Escape ends a drag, and Undo can't change the pane that's in the hand" {
  tab = open_tab("/")
  first = slot_color(tab, 1)
  tab.drag(slot(1), socket("C6"))
  for (key, lands_in) in [("escape", "C6"), ("ctrl+z", "C7")] {
    tab.hover(socket("C6"))
    tab.pointer_down()
    tab.point_at(css("#frame"), -101.0, 379.0)
    tab.press(key)
    tab.pointer_up()
    expect socket_color(tab, lands_in) == first
  }
}

test "a pane that's dropped after the sun has come in leaves nothing for the next window's Undo" {
  tab = open_full_frame()
  tab.hover(socket("C6"))
  tab.pointer_down()
  tab.point_at(css("#frame"), -101.0, 379.0)
  expect is_only_target(tab, socket("C7"))
  tab.press_in("Let the sun in", "enter")
  tab.pointer_up()
  expect tab.texts(css("h2")) == ["Every pane is home"]

  tab.click("Open the next crate")
  expect tab.is_disabled("Undo")
  tab.press("ctrl+z")
  expect tab.count(css(".slot rect")) == 30 and tab.count(css(".carried, .lifted, .target")) == 0
}

test "two panes that are each held up to an anchor and put back don't trade places" {
  tab = open_full_frame()
  for label in ["C6", "C7"] {
    tab.hover(socket(label))
    tab.pointer_down()
    tab.hover(socket("C12"))
    tab.hover(socket(label))
    tab.pointer_up()
  }

  expect verdict(tab) == "Every pane is home"
}

// The ways to end a drag without putting the pane in another place.
type Retreat = put_back | onto_anchor | onto_wall | escape_away | escape_back | escape_at_once

fn lift_and_retreat(tab: BrowserTab, from: Str, retreat: Retreat) {
  tab.hover(from)
  tab.pointer_down()
  if retreat != :escape_at_once { tab.hover(socket("C12")) }
  if retreat is :put_back | :escape_back { tab.hover(from) }
  if retreat == :onto_wall { tab.hover(css("h1")) }
  if retreat == :escape_away { tab.hover(socket("C10")) }
  if retreat is :escape_away | :escape_back | :escape_at_once { tab.press("escape") }
  tab.pointer_up()
}

test "a drag that takes its pane nowhere moves nothing, and chooses nothing" {
  set_time_limit(120s)
  (from, chosen) = (each(slot(1), socket("C6")), each(none, some(socket("A2")), some(socket("A3"))))
  tab = open_full_frame()
  click_both(tab, socket("A2"), slot(1))
  tab.reload()
  for retreat in Retreat.all {
    if chosen is some(place) { tab.click(place) }
    lift_and_retreat(tab, from, retreat)
    expect tab.is_disabled("Undo") and tab.attribute(from, "aria-pressed") == "false"
    tab.press("escape")
  }
}

test "a click, a tap or Enter still chooses a pane after a drag that took it nowhere" {
  set_time_limit(120s)
  means = each("click", "tap", "enter")
  tab = open_tab("/")
  for retreat in Retreat.all {
    lift_and_retreat(tab, slot(1), retreat)
    match means {
      "click" => tab.click(slot(1))
      "tap" => {
        wait(500ms)  // Stet takes a tap at the instant of the mouse's release for a double press.
        tab.tap(slot(1))
      }
      else => tab.press_in(slot(1), means)
    }

    expect is_only_choice(tab, slot(1))
    tab.press("escape")
  }
}

test "a drag that began in one window sets no pane of the next" {
  tab = open_full_frame()
  tab.hover(socket("C6"))
  tab.pointer_down()
  tab.hover(socket("C7"))
  tab.press_in("Let the sun in", "enter")
  tab.press_in("Open the next crate", "enter")
  tab.hover(slot(4))
  tab.pointer_up()
  expect tab.count(css(".slot rect")) == 30
}

// What the keyboard, or another copy of the page, can do while the mouse holds a pane.
type Interruption = undo_button | undo_key | swap | next_window | new_session | outside_change

fn interrupt(tab: BrowserTab, interruption: Interruption, held: Str) {
  match interruption {
    :undo_button => enter_each(tab, ["Undo"])
    :undo_key => tab.press("ctrl+z")
    :swap => enter_each(tab, [held, socket("A6")])
    :next_window => enter_each(tab, ["Let the sun in", "Open the next crate"])
    :new_session =>
      enter_each(tab, ["Let the sun in", "See your map", "Start a new session", "Clear them"])
    :outside_change => store_text(tab, json.encode(Session(1)))
  }
}

fn enter_each(tab: BrowserTab, targets: [Text]) {
  for control in targets { tab.press_in(control, "enter") }
}

test "whatever happens during a drag, its release sets down the pane that was pressed, or none" {
  set_time_limit(120s)
  (interruption, is_lifted) = (each(Interruption.all), each(true, false))
  tab = open_full_frame()
  click_both(tab, socket("C5"), socket("C6"))
  pressed = socket_color(tab, "C6")
  tab.hover(socket("C6"))
  tab.pointer_down()
  if is_lifted { tab.hover(socket("C7")) }
  interrupt(tab, interruption, socket("C6"))

  was_there = slot_color(tab, 4)
  tab.hover(slot(4))
  tab.pointer_up()
  expect [was_there, pressed].has(slot_color(tab, 4))
  expect tab.count(css(".carried, .lifted, .target")) == 0
}

test "a pane that's carried by scrolling lands where it's let go" {
  tab = open_tab("/")
  tab.resize(700, 500)
  held = slot_color(tab, 1)
  tab.hover(slot(1))
  tab.pointer_down()
  tab.hover(socket("C6"))
  tab.scroll_by(socket("C6"), 0.0, 75.0)
  tab.pointer_up()
  expect socket_color(tab, "C6") is none and slot_color(tab, 6) == held
}

test "however the page moves under a pane, the slot beneath it is marked and then takes it" {
  set_time_limit(120s)
  tab = open_full_frame()
  tab.resize(700, 500)
  held = socket_color(tab, "C6")
  tab.scroll_by(socket("C6"), 0.0, 150.0)
  tab.hover(socket("C6"))
  tab.pointer_down()
  tab.hover(slot(19))
  (x, y) = middle_of(tab, slot(19))
  pointer = BoundingBox { x, y, width: 1.0, height: 1.0 }
  match each("down", "up", "narrower", "away") {
    "down" => tab.scroll_by(slot(19), 0.0, 60.0)
    "up" => tab.scroll_by(slot(19), 0.0, -60.0)
    "narrower" => tab.resize(600, 500)
    else => tab.resize(1280, 800)
  }

  wait(100ms)
  beneath = tab.bounding_boxes(css(".slot")).find_where(box => box.overlaps(pointer))
  expect tab.count(css(".slot.target")) == Int(beneath is not none)
  if beneath is some(at) { expect is_only_target(tab, slot(slots[at])) }
  tab.pointer_up()
  expect slots.map(it => slot_color(tab, it)).find(held) == beneath
}
