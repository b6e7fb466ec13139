import json
import test_tabs { css, open_tab }
import ./rules/glass { Shade }
import ./testing/player { click_both, slot, slot_color, socket, socket_color, summary }
import ./testing/sessions { flawless, played }
import ./testing/visits { open_after, open_full_frame, open_saved }

with test_tabs

test "the page opens on six anchors and a crate of thirty panes" {
  tab = open_tab("/")
  expect tab.count(css(".socket:not(.vacant)")) == 6 and tab.count(css(".slot rect")) == 30
  expect socket_color(tab, "A1") == "#f09fb8ff"
  expect socket_color(tab, "C12") == "#9f679aff"
}

test "a reload keeps the work, but another tab has a session of its own" {
  tab = open_after(["A2 ↔ A3"])
  tab.click("Open the next crate")
  (first, second) = (slot_color(tab, 1), slot_color(tab, 2))
  click_both(tab, slot(1), socket("A2"))
  tab.reload()
  expect socket_color(tab, "A2") == first and slot_color(tab, 2) == second
  expect tab.texts(css(".eyebrow")) == ["Window 2 · Gentle steps of 12°"]
  expect tab.stored_keys(:local).is_empty()
  expect open_tab("/").texts(css(".eyebrow")) == ["Window 1 · Bold steps of 30°"]
}

test "a saved session that breaks a rule isn't loaded" {
  (good, bad) = each(
    (`{"socket":4}`, `{"socket":5}`),
    (`{"socket":4}`, `{"slot":4}`),
    (`"lightness":69`, `"lightness":75`),
  )

  saved = json.encode(played([flawless]))
  expect saved.contains(good)
  tab = open_saved(saved.replace(good, bad))
  expect tab.count(css(".slot rect")) == 30
  expect tab.is_visible("Your last session couldn't be read, so this is a new one.")
}

// A full window as JSON, with these pairs of panes swapped.
fn saved_window(grade: Str, first_hue: Int, lightness: Int, swaps: [(Int, Int)] = []) -> Text {
  var places = List.filled_by(36, at => `{"socket":` + "{at}}")
  for (a, b) in swaps { places.swap(a, b) }

  `{"design":{"grade":"GRADE","first_hue":HUE,"lightness":LIGHTNESS},"board":{"places":[PLACES]}}`
    .replace("GRADE", grade)
    .replace("HUE", "{first_hue}")
    .replace("LIGHTNESS", "{lightness}")
    .replace("PLACES", places.join(","))
}

// What the page saved when it followed each pane's own hue. Neither follow-up has both 30° and 60°.
fn split_session(is_lit: Bool) -> Text {
  first = saved_window("bold", 0, 69, swaps: [(1, 2), (4, 5), (9, 10), (22, 23)])
  windows = [first, saved_window("gentle", 264, 72), saved_window("gentle", 48, 72)]
  `{"finished":[FINISHED],"current":CURRENT,"reason":{"follow_up":[0,3]},"is_lit":LIT}`
    .replace("FINISHED", windows[..if is_lit { 3 } else { 2 }].join(","))
    .replace("CURRENT", windows[2])
    .replace("LIT", "{is_lit}")
}

test "a session from an earlier version opens, and its split pair is followed up" {
  tab = open_saved(split_session(true))
  expect tab.texts(css(".eyebrow")) == ["Window 3 in the sun", "Next · Gentle steps of 12°"]
  tab.click("Open the next crate")
  expect tab.is_visible("A closer look at the colors of 2 panes that you misplaced in window 1.")
  expect socket_color(tab, "A1") == "{Shade { hue: 348, lightness: 79 }.color()}ff"
  expect socket_color(tab, "A12") == "{Shade { hue: 120, lightness: 79 }.color()}ff"
}

test "an earlier version's window stays on the bench as it was dealt" {
  tab = open_saved(split_session(false))
  expect tab.texts(css(".eyebrow")) == ["Window 3 · Gentle steps of 12°"]
  expect tab.is_visible("A closer look at the colors of 3 panes that you misplaced in window 1.")
  expect socket_color(tab, "A2") == "{Shade { hue: 60, lightness: 79 }.color()}ff"

  // Its second window ran from 264° to 36°, which cleared the other two mix-ups.
  tab.click("Your map")
  expect summary(tab)
    == "Your widest open mix-up is between hues 30° apart, in coral, amber, olive and green."
}

test "a session from before mix-ups could be cleared has its slip cleared" {
  (first, second) = (saved_window("bold", 0, 69, swaps: [(5, 6)]), saved_window("gentle", 108, 72))
  tab = open_saved(
    `{"finished":[FIRST,SECOND],"current":SECOND,"reason":{"follow_up":[0,2]},"is_lit":true}`
      .replace("FIRST", first)
      .replace("SECOND", second)
  )

  expect tab.is_visible("This window cleared 1 mix-up.")
  tab.click("Your map")
  expect summary(tab) == "You have cleared every mix-up so far."
  expect tab.texts(css(".mixups li"))
    == ["Green 150° and jade 180° · 30° apart · cleared in window 2"]
  expect tab.texts(css("tbody tr"))[5..7] == ["Green 12° – 1 0 8", "Jade 12° – 1 0 12"]
  expect tab.count(css("#band-bold .cleared-hue")) == 2
}

test "help opens and closes" {
  tab = open_tab("/")
  tab.click("Help")
  expect tab.has_text(css("dialog"), "Undo a move")
  tab.click("Back to the glass")
  expect tab.count(css("dialog")) == 0
}

test "every screen fits a phone, and the frame and the crate show together" {
  tab = open_after(["A2 ↔ A3"])
  tab.resize(360, 640)
  for step in ["See your map", "Back to the workshop", "Open the next crate"] {
    tab.click(step)
    panel = tab.bounding_box(css(".panel"))
    expect panel.x + panel.width <= 360.0 and not tab.overflows_horizontally(css(".panel"))
    if step == "See your map" { expect tab.bounding_box(css("table")).width <= 360.0 }
  }

  crate = tab.bounding_box(css(".crate"))
  expect tab.bounding_box(css("#frame")).y >= -1.0 and crate.y + crate.height <= 640.0
}

test "the game goes on when the browser can't save" {
  tab = open_tab("/")
  tab.set_storage_full(true)
  (first, second) = (slot_color(tab, 1), slot_color(tab, 2))
  click_both(tab, slot(1), socket("A2"))
  click_both(tab, slot(2), socket("A3"))
  expect socket_color(tab, "A2") == first and socket_color(tab, "A3") == second
}

test "random use breaks nothing" {
  set_time_limit(120s)
  open_after(["A2 ↔ A3"]).run_random_steps(60)
}

test "See your map shows the map on a short phone" {
  tab = open_after(["A2 ↔ A3, A5 ↔ A6, A7 ↔ A8, B5 ↔ B6, C7 ↔ C8"])
  tab.resize(375, 553)
  tab.click("See your map")
  expect tab.bounding_box(css(".wheel")).y.round() >= 0.0
}

test "each button that changes the screen brings its picture into view" {
  set_time_limit(120s)
  (width, height) = each((375, 553), (667, 375), (844, 390))
  tab = open_full_frame()
  click_both(tab, socket("A2"), socket("A3"))
  tab.resize(width, height)
  steps = [
    "Let the sun in", "See your map", "Back to the workshop", "Open the next crate", "Your map",
    "Back to the workshop", "Your map", "Start a new session",
  ]

  for step in steps {
    tab.click(step)
    if step == "Start a new session" { tab.click("Clear them") }
    picture = tab.bounding_box(css("#frame, .sunlit, .wheel"))
    in_view = min(picture.y + picture.height, F64(height)) - max(picture.y, 0.0)
    if step == "Your map" {
      // A tab keeps the focus, so it stays in sight, with the picture below it.
      expect 0.0 <= tab.bounding_box(step).y.round() < picture.y
    } else {
      expect in_view >= min(picture.height, F64(height)) - 1.0
    }
  }
}
