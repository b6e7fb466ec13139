// Steps for page tests. Like a person, they know nothing about a pane but the color on the screen.
import colors
import json
import test_tabs { BrowserTab, css, open_blank_tab }
import ./rules/design { Design }
import ./rules/frame { Pane }
import ./rules/session { Session }

// A2 ↔ A8, A3 ↔ A4, A5 ↔ A7, A10 ↔ A11, B1 ↔ B12 and C5 ↔ C6.
pub const six_swaps: List<(Pane, Pane)> = [(1, 7), (2, 3), (4, 6), (9, 10), (12, 23), (28, 29)]

pub fn socket(at: Int) -> Text { css("#socket-{at}") }

pub fn slot(at: Int) -> Text { css("#slot-{at}") }

pub fn socket_color(tab: BrowserTab, at: Int) -> Text? { tab.attribute(socket(at), "fill") }

pub fn slot_color(tab: BrowserTab, at: Int) -> Text? {
  pane = css("#slot-{at} rect")
  if tab.count(pane) == 0 { none } else { tab.attribute(pane, "fill") }
}

pub fn click_both(tab: BrowserTab, first: Str, second: Str) {
  tab.click(first)
  tab.click(second)
}

// Sets every pane of a full crate where `expected` has its color, and then swaps these sockets.
// It panics if the page has dealt any other design.
pub fn restore(tab: BrowserTab, expected: Design, swaps: [(Int, Int)] = []) {
  wanted = frame.sockets.map(pane => expected.shade(pane).color())
  for at in 0..30 {
    seen = colors.parse(slot_color(tab, at) else panic("slot {at} is empty"))
    home = wanted.find_where(color => seen == color)
    click_both(tab, slot(at), socket(home else panic("slot {at} isn't of the expected design")))
  }

  for (a, b) in swaps { click_both(tab, socket(a), socket(b)) }
}

// A session in which each window was finished with these pairs of panes swapped. The last is lit.
pub fn played(windows: [List<(Pane, Pane)>]) -> Session {
  var sitting = Session(0)
  for seed, swaps in windows {
    sitting.begin_next(seed)
    finish(edit sitting, swaps)
  }

  sitting
}

fn finish(edit sitting: Session, swaps: [(Pane, Pane)]) {
  for pane in frame.sockets { sitting.move(pane, :socket(pane)) }
  for (a, b) in swaps { sitting.move(a, sitting.current.board.place_of(b)) }
  sitting.let_sun_in()
}

pub fn saved_in(tab: BrowserTab) -> Session {
  saved = tab.stored(:session, "session") else panic("nothing is saved")
  json.try_decode<Session>(saved) else panic("the saved session can't be read")
}

// Finishes the window that the page has dealt, which is far quicker than `restore`'s sixty clicks.
pub fn finish_saved(tab: BrowserTab, swaps: [(Pane, Pane)] = []) {
  var sitting = saved_in(tab)
  finish(edit sitting, swaps)
  tab.store(:session, "session", json.encode(sitting))
  tab.reload()
}

pub fn open_saved(saved: Str) -> BrowserTab {
  tab = open_blank_tab()
  tab.store(:session, "session", saved)
  tab.visit("/")
  tab
}

pub fn open_after(windows: [List<(Pane, Pane)>]) -> BrowserTab {
  open_saved(json.encode(played(windows)))
}

// The first window with every pane at home, before the sun has come in.
pub fn open_full_frame() -> BrowserTab {
  var sitting = Session(0)
  sitting.rearrange(sitting.current.as_made())
  open_saved(json.encode(sitting))
}
