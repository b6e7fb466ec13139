// What outlasts a reload, the sessions that earlier versions saved, and what happens to one that
// can't be read.
import json
import test_tabs { css, open_tab, role, wait }
import ./rules/frame
import ./rules/glass { Shade }
import ./testing/player {
  click_both, labels, slot, slot_color, slots, socket, socket_color, summary,
}
import ./testing/sessions { dealt_after, flawless, played }
import ./testing/visits { open_after, open_full_frame, open_saved, save_unheard, store_text }

with test_tabs

const notice = "Your last session couldn't be read, so this is a new one."

test "a reload keeps the work, but another tab has a session of its own" {
  tab = open_after(["A2 ↔ A3"])
  tab.click("Open the next crate")
  (first, second) = (slot_color(tab, 1), slot_color(tab, 2))
  click_both(tab, slot(1), socket("A2"))
  tab.reload()
  expect socket_color(tab, "A2") == first and slot_color(tab, 2) == second
  expect tab.texts(css(".eyebrow")) == ["Window 2 · Gentle steps of 12°"]
  expect tab.stored_keys(:local).is_empty()
  expect open_tab("/").texts(css(".eyebrow")) == ["Window 1 · Bold steps of 30°"]
}

test "the game goes on when the browser can't save" {
  tab = open_tab("/")
  tab.set_storage_full(true)
  (first, second) = (slot_color(tab, 1), slot_color(tab, 2))
  click_both(tab, slot(1), socket("A2"))
  click_both(tab, slot(2), socket("A3"))
  expect socket_color(tab, "A2") == first and socket_color(tab, "A3") == second
}

// A full window as JSON, with these pairs of panes swapped.
fn saved_window(grade: Str, first_hue: Int, lightness: Int, swaps: [(Int, Int)] = []) -> Text {
  var places = List.filled_by(36, at => `{"socket":` + "{at}}")
  for (a, b) in swaps { places.swap(a, b) }

  `{"design":{"grade":"GRADE","first_hue":HUE,"lightness":LIGHTNESS},"board":{"places":[PLACES]}}`
    .replace("GRADE", grade)
    .replace("HUE", "{first_hue}")
    .replace("LIGHTNESS", "{lightness}")
    .replace("PLACES", places.join(","))
}

// What the page saved when it followed each pane's own hue. Neither follow-up has both 30° and 60°.
fn split_session(is_lit: Bool) -> Text {
  first = saved_window("bold", 0, 69, swaps: [(1, 2), (4, 5), (9, 10), (22, 23)])
  windows = [first, saved_window("gentle", 264, 72), saved_window("gentle", 48, 72)]
  `{"finished":[FINISHED],"current":CURRENT,"reason":{"follow_up":[0,3]},"is_lit":LIT}`
    .replace("FINISHED", windows[..if is_lit { 3 } else { 2 }].join(","))
    .replace("CURRENT", windows[2])
    .replace("LIT", "{is_lit}")
}

test "a session from an earlier version opens, and its split pair is followed up" {
  tab = open_saved(split_session(true))
  expect tab.texts(css(".eyebrow")) == ["Window 3 in the sun", "Next · Gentle steps of 12°"]
  tab.click("Open the next crate")
  expect tab.is_visible("A closer look at the colors of 2 panes that you misplaced in window 1.")
  expect socket_color(tab, "A1") == "{Shade { hue: 348, lightness: 79 }.color()}ff"
  expect socket_color(tab, "A12") == "{Shade { hue: 120, lightness: 79 }.color()}ff"
}

test "an earlier version's window stays on the bench as it was dealt" {
  tab = open_saved(split_session(false))
  expect tab.texts(css(".eyebrow")) == ["Window 3 · Gentle steps of 12°"]
  expect tab.is_visible("A closer look at the colors of 3 panes that you misplaced in window 1.")
  expect socket_color(tab, "A2") == "{Shade { hue: 60, lightness: 79 }.color()}ff"

  // Its second window ran from 264° to 36°, which cleared the other two mix-ups.
  tab.click("Your map")
  expect summary(tab)
    == "Your widest open mix-up is between hues 30° apart, in coral, amber, olive and green."
}

test "a session from before mix-ups could be cleared has its slip cleared" {
  (first, second) = (saved_window("bold", 0, 69, swaps: [(5, 6)]), saved_window("gentle", 108, 72))
  tab = open_saved(
    `{"finished":[FIRST,SECOND],"current":SECOND,"reason":{"follow_up":[0,2]},"is_lit":true}`
      .replace("FIRST", first)
      .replace("SECOND", second)
  )

  expect tab.is_visible("This window cleared 1 mix-up.")
  tab.click("Your map")
  expect summary(tab) == "You have cleared every mix-up so far."
  expect tab.texts(css(".mixups li"))
    == ["Green 150° and jade 180° · 30° apart · cleared in window 2"]
  expect tab.texts(css("tbody tr"))[5..7] == ["Green 12° – 1 0 8", "Jade 12° – 1 0 12"]
  expect tab.count(css("#band-bold .cleared-hue")) == 2
}

test "a saved session that breaks a rule isn't loaded" {
  (good, bad) = each(
    (`{"socket":4}`, `{"socket":5}`),
    (`{"socket":4}`, `{"slot":4}`),
    (`"lightness":69`, `"lightness":75`),
  )

  saved = json.encode(played([flawless]))
  expect saved.contains(good)
  tab = open_saved(saved.replace(good, bad))
  expect tab.count(css(".slot rect")) == 30
  expect tab.is_visible(notice)
}

test "a lost session is announced until the sun comes in, and no glass shifts meanwhile" {
  set_time_limit(120s)
  tab = open_saved("not a session")
  expect tab.texts(css(".eyebrow")) == ["Window 1 · Bold steps of 30°"]
  expect tab.count(css(".slot rect")) == 30 and tab.texts(role(:alert)) == [notice]

  glass = tab.bounding_boxes(css("#frame, .crate"))
  for at, gap in frame.sockets.filter(it => not frame.is_anchor(it)) {
    click_both(tab, slot(slots[at]), socket(labels[gap]))
    expect tab.bounding_boxes(css("#frame, .crate")) == glass
  }

  tab.click("Let the sun in")
  expect tab.is_visible("Window 1 in the sun") and not tab.is_visible(notice)
  if each(false, true) { tab.reload() }
  expect tab.is_visible("Window 1 in the sun") and not tab.is_visible(notice)
  tab.click("Open the next crate")
  expect not tab.is_visible(notice)

  tab.click("Your map")
  expect tab.is_visible("Closing this tab clears your map.")
  click_both(tab, "Start a new session", "Clear them")
  expect tab.is_visible("Window 1 · Bold steps of 30°") and not tab.is_visible(notice)
}

test "a reload ends the notice once a move has saved the new session" {
  tab = open_saved("not a session")
  tab.reload()
  click_both(tab, slot(1), socket("A2"))
  expect tab.is_visible(notice)
  tab.reload()
  expect tab.count(css(".slot rect")) == 29 and not tab.is_visible(notice)
}

test "the notice is in view without scrolling, and covers no glass" {
  (width, height) = each((320, 480), (375, 553), (667, 375), (844, 390), (1280, 800))
  tab = open_saved("not a session")
  tab.resize(width, height)
  box = tab.bounding_box(role(:alert))
  expect box.x >= 0.0 and box.x + box.width <= F64(width)
  expect box.y >= 0.0 and box.y + box.height <= F64(height)
  for glass in ["#frame", ".crate"] { expect not box.overlaps(tab.bounding_box(css(glass))) }
}

test "the notice is in view after a reload of a page that had been scrolled" {
  tab = open_after(["A2 ↔ A3"])
  tab.resize(375, 553)
  tab.click("See your map")
  tab.scroll_by(css(".wheel"), 0.0, each(300.0, 1200.0))
  expect tab.bounding_box(css("main")).y < -200.0

  store_text(tab, "not a session")
  tab.reload()
  wait(1s)
  expect 0.0 <= tab.bounding_box(role(:alert)).y.round() < 100.0
}

test "there's no notice on a first visit, or for a session that can be read" {
  expect not open_tab("/").is_visible(notice)
  expect not open_full_frame().is_visible(notice)
}

test "an open page saves over text that has gone bad, so it has no loss to tell of" {
  tab = open_after([flawless])
  store_text(tab, "not a session", is_heard: false)
  tab.click("Open the next crate")
  expect tab.is_visible("Window 2 · Gentle steps of 12°") and not tab.is_visible(notice)
}

test "the notice goes if the page takes up a session that another copy of it has saved" {
  tab = open_saved("not a session")
  save_unheard(tab, dealt_after([flawless]))
  click_both(tab, slot(1), socket("A2"))
  expect tab.is_visible("Window 2 · Gentle steps of 12°") and not tab.is_visible(notice)
}
