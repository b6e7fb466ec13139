// What fits on screens of each size, and what is in view when one screen gives way to another.
import random
import test_tabs { BrowserTab, css, open_tab }
import ./testing/player { arrows, click_both, has_no_choice, slot, socket, verdict }
import ./testing/sessions { muddled_frame, slip }
import ./testing/visits { open_after, open_full_frame, open_map_after, open_session }

with test_tabs

test "a first visit on a small phone shows how the glass is ordered, with the frame and the crate" {
  tab = open_tab("/")
  tab.resize(375, 667)
  expect tab.texts(css(".guide"))[0].starts_with("Hue changes smoothly clockwise from the top")
  for part in ["h1", "#frame", ".crate", ".hint", ".guide"] {
    box = tab.bounding_box(css(part))
    expect box.y >= 0.0 and box.y + box.height <= 667.0
  }

  // The buttons take the guide's place once there's a use for them, and no glass shifts.
  glass = tab.bounding_boxes(css("#frame, .crate"))
  click_both(tab, slot(1), socket("A2"))
  buttons = tab.bounding_box(css(".actions"))
  expect buttons.y + buttons.height <= 667.0 and tab.bounding_boxes(css("#frame, .crate")) == glass
}

test "on a phone the switch comes last, so it pushes nothing off the first screen" {
  tab = open_tab("/")
  tab.resize(375, 667)
  top = tab.bounding_box(css(".sliding")).y
  for box in tab.bounding_boxes(css("#frame, .crate, .actions, .panel h2, .panel p")) {
    expect box.y + box.height <= top
  }
}

test "on a short laptop the switch is in view, along with the whole frame" {
  tab = open_tab("/")
  tab.resize(1280, 640)
  for box in tab.bounding_boxes(css("#frame, .sliding")) { expect box.y + box.height <= 640.0 }
}

test "every screen fits a phone, and the frame and the crate show together" {
  tab = open_after(["A2 ↔ A3"])
  tab.resize(360, 640)
  for step in ["See your map", "Back to the workshop", "Open the next crate"] {
    tab.click(step)
    panel = tab.bounding_box(css(".panel"))
    expect panel.x + panel.width <= 360.0 and not tab.overflows_horizontally(css(".panel"))
    if step == "See your map" { expect tab.bounding_box(css("table")).width <= 360.0 }
  }

  crate = tab.bounding_box(css(".crate"))
  expect tab.bounding_box(css("#frame")).y >= -1.0 and crate.y + crate.height <= 640.0
}

test "each button that changes the screen brings its picture into view" {
  set_time_limit(120s)
  (width, height) = each((375, 553), (667, 375), (844, 390))
  tab = open_full_frame()
  click_both(tab, socket("A2"), socket("A3"))
  tab.resize(width, height)
  steps = [
    "Let the sun in", "See your map", "Back to the workshop", "Open the next crate", "Your map",
    "Back to the workshop", "Your map", "Start a new session",
  ]

  for step in steps {
    tab.click(step)
    if step == "Start a new session" { tab.click("Clear them") }
    picture = tab.bounding_box(css("#frame, .sunlit, .wheel"))
    in_view = min(picture.y + picture.height, F64(height)) - max(picture.y, 0.0)
    if step == "Your map" {
      // A tab keeps the focus, so it stays in sight, with the picture below it.
      expect 0.0 <= tab.bounding_box(step).y.round() < picture.y
    } else {
      expect in_view >= min(picture.height, F64(height)) - 1.0
    }
  }
}

test "See your map shows the map on a short phone" {
  tab = open_after(["A2 ↔ A3, A5 ↔ A6, A7 ↔ A8, B5 ↔ B6, C7 ↔ C8"])
  tab.resize(375, 553)
  tab.click("See your map")
  expect tab.bounding_box(css(".wheel")).y.round() >= 0.0
}

test "a try brings its window into view on a phone" {
  tab = open_map_after([slip])
  tab.resize(375, 667)
  tab.double_click("Try again")
  picture = tab.bounding_box(css("#frame"))
  expect picture.y >= -1.0 and picture.y + picture.height <= 667.0
  expect has_no_choice(tab)
}

fn open_muddled(count: Int, width: Int, height: Int) -> BrowserTab {
  tab = open_session(muddled_frame(count))
  tab.resize(width, height)
  tab
}

fn is_wholly_in_view(tab: BrowserTab, part: Str, width: Int, height: Int) -> Bool {
  box = tab.bounding_box(css(part))
  0.0 <= box.x <= F64(width) - box.width and 0.0 <= box.y <= F64(height) - box.height
}

test "the sun comes in with the score and the window both in view" {
  set_time_limit(120s)
  (width, height) = each((844, 390), (932, 430), (667, 375), (375, 667), (1280, 600), (1280, 800))
  (count, score) = each(
    (0, "Every pane is home"),
    (3, "28 of 30 found their way home"),
    (36, "0 of 30 found their way home"),
  )
  tab = open_muddled(count, width, height)
  expect verdict(tab) == score
  for part in ["h2", ".sunlit"] { expect is_wholly_in_view(tab, part, width, height) }
}

test "the score and the window are in view on any screen, however far it had been scrolled" {
  set_time_limit(120s)
  var rng = random.new(each(0..24))
  (width, height) = (320 + rng.below(1100), 260 + rng.below(480))
  tab = open_muddled(rng.below(37), width, height)
  tab.focus("Let the sun in")
  tab.scroll_by("Let the sun in", 0.0, F64(rng.below(1200) - 600))
  tab.press("enter")
  for part in ["h2", ".sunlit"] { expect is_wholly_in_view(tab, part, width, height) }
}

test "a phone has room for the window above any of thirty swatch pairs" {
  var sitting = muddled_frame(36)
  sitting.let_sun_in()
  tab = open_session(sitting)
  tab.resize(375, 667)
  expect tab.count(css(".mistakes button")) == 30
  tab.click(css(".mistakes li:last-child button"))
  expect arrows(tab) == ["C11"] and tab.bounding_box(css(".sunlit")).y >= 0.0
  expect not tab.overflows_horizontally(css(".panel"))
}

test "on a phone on its side, the window stays whole beside the last of thirty swatch pairs" {
  tab = open_muddled(36, 844, 390)
  tab.click("Let the sun in")
  tab.click(css(".mistakes li:last-child button"))
  expect arrows(tab) == ["C11"] and is_wholly_in_view(tab, ".sunlit", 844, 390)
}
