// Steps for page tests. Like a person, they know nothing about a pane but the color on the screen.
import colors
import json
import test_tabs { BrowserTab, css, open_blank_tab }
import ./rules/design { Design }
import ./rules/frame
import ./rules/session { Session }
import ./testing/sessions { fill_frame, flawless, full_frame, played }

pub fn socket(at: Int) -> Text { css("#socket-{at}") }

pub fn slot(at: Int) -> Text { css("#slot-{at}") }

pub fn socket_color(tab: BrowserTab, at: Int) -> Text? { tab.attribute(socket(at), "fill") }

pub fn slot_color(tab: BrowserTab, at: Int) -> Text? {
  pane = css("#slot-{at} rect")
  if tab.count(pane) == 0 { none } else { tab.attribute(pane, "fill") }
}

pub fn click_both(tab: BrowserTab, first: Str, second: Str) {
  tab.click(first)
  tab.click(second)
}

// Sets every pane of a full crate where `expected` has its color, and then swaps these sockets.
// It panics if the page has dealt any other design.
pub fn restore(tab: BrowserTab, expected: Design, swaps: [(Int, Int)] = []) {
  wanted = frame.sockets.map(pane => expected.shade(pane).color())
  for at in 0..30 {
    seen = colors.parse(slot_color(tab, at) else panic("slot {at} is empty"))
    home = wanted.find_where(color => seen == color)
    click_both(tab, slot(at), socket(home else panic("slot {at} isn't of the expected design")))
  }

  for (a, b) in swaps { click_both(tab, socket(a), socket(b)) }
}

pub fn saved_in(tab: BrowserTab) -> Session {
  saved = tab.stored(:session, "session") else panic("nothing is saved")
  json.try_decode<Session>(saved) else panic("the saved session can't be read")
}

// Finishes the window that the page has dealt, which is far quicker than `restore`'s sixty clicks.
pub fn finish_saved(tab: BrowserTab, swaps: Str = flawless) {
  var sitting = saved_in(tab)
  fill_frame(edit sitting, swaps)
  sitting.let_sun_in()
  tab.store(:session, "session", json.encode(sitting))
  tab.reload()
}

pub fn open_saved(saved: Str) -> BrowserTab {
  tab = open_blank_tab()
  tab.store(:session, "session", saved)
  tab.visit("/")
  tab
}

pub fn open_after(windows: [Text]) -> BrowserTab { open_saved(json.encode(played(windows))) }

pub fn open_full_frame() -> BrowserTab { open_saved(json.encode(full_frame())) }
