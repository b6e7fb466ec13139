import test_tabs { css, open_tab, role, wait }
import ../rules/frame
import ../testing/player { click_both, labels, slot, slots, socket }
import ../testing/sessions { dealt_after, flawless }
import ../testing/visits { open_after, open_full_frame, open_saved, save_unheard, store_text }

with test_tabs

const notice = "Your last session couldn't be read, so this is a new one."

test "a lost session is announced until the sun comes in, and no glass shifts meanwhile" {
  set_time_limit(120s)
  tab = open_saved("not a session")
  expect tab.texts(css(".eyebrow")) == ["Window 1 · Bold steps of 30°"]
  expect tab.count(css(".slot rect")) == 30 and tab.texts(role(:alert)) == [notice]

  glass = tab.bounding_boxes(css("#frame, .crate"))
  for at, gap in frame.sockets.filter(it => not frame.is_anchor(it)) {
    click_both(tab, slot(slots[at]), socket(labels[gap]))
    expect tab.bounding_boxes(css("#frame, .crate")) == glass
  }

  tab.click("Let the sun in")
  expect tab.is_visible("Window 1 in the sun") and not tab.is_visible(notice)
  if each(false, true) { tab.reload() }
  expect tab.is_visible("Window 1 in the sun") and not tab.is_visible(notice)
  tab.click("Open the next crate")
  expect not tab.is_visible(notice)

  tab.click("Your map")
  expect tab.is_visible("Closing this tab clears your map.")
  click_both(tab, "Start a new session", "Clear them")
  expect tab.is_visible("Window 1 · Bold steps of 30°") and not tab.is_visible(notice)
}

test "the notice is in view without scrolling, and covers no glass" {
  (width, height) = each((320, 480), (375, 553), (667, 375), (844, 390), (1280, 800))
  tab = open_saved("not a session")
  tab.resize(width, height)
  box = tab.bounding_box(role(:alert))
  expect box.x >= 0.0 and box.x + box.width <= F64(width)
  expect box.y >= 0.0 and box.y + box.height <= F64(height)
  for glass in ["#frame", ".crate"] { expect not box.overlaps(tab.bounding_box(css(glass))) }
}

test "the notice is in view after a reload of a page that had been scrolled" {
  tab = open_after(["A2 ↔ A3"])
  tab.resize(375, 553)
  tab.click("See your map")
  tab.scroll_by(css(".wheel"), 0.0, each(300.0, 1200.0))
  expect tab.bounding_box(css("main")).y < -200.0

  store_text(tab, "not a session")
  tab.reload()
  wait(1s)
  expect 0.0 <= tab.bounding_box(role(:alert)).y.round() < 100.0
}

test "there's no notice on a first visit, or for a session that can be read" {
  expect not open_tab("/").is_visible(notice)
  expect not open_full_frame().is_visible(notice)
}

test "an open page saves over text that has gone bad, so it has no loss to tell of" {
  tab = open_after([flawless])
  store_text(tab, "not a session", is_heard: false)
  tab.click("Open the next crate")
  expect tab.is_visible("Window 2 · Gentle steps of 12°") and not tab.is_visible(notice)
}

test "the notice goes if the page takes up a session that another copy of it has saved" {
  tab = open_saved("not a session")
  save_unheard(tab, dealt_after([flawless]))
  click_both(tab, slot(1), socket("A2"))
  expect tab.is_visible("Window 2 · Gentle steps of 12°") and not tab.is_visible(notice)
}

test "a first visit on a small phone shows how the glass is ordered, with the frame and the crate" {
  tab = open_tab("/")
  tab.resize(375, 667)
  expect tab.texts(css(".guide"))[0].starts_with("Hue changes smoothly clockwise from the top")
  for part in ["h1", "#frame", ".crate", ".hint", ".guide"] {
    box = tab.bounding_box(css(part))
    expect box.y >= 0.0 and box.y + box.height <= 667.0
  }

  // The buttons take the guide's place once there's a use for them, and no glass shifts.
  glass = tab.bounding_boxes(css("#frame, .crate"))
  click_both(tab, slot(1), socket("A2"))
  buttons = tab.bounding_box(css(".actions"))
  expect buttons.y + buttons.height <= 667.0 and tab.bounding_boxes(css("#frame, .crate")) == glass
}
