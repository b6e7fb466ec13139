// Opens the page on a given session, and reaches the one that it has saved.
import json
import test_tabs { BrowserTab, open_blank_tab }
import ../rules/session { Session }
import ./sessions { fill_frame, flawless, full_frame, played }

pub fn saved_in(tab: BrowserTab) -> Session {
  saved = tab.stored(:session, "session") else panic("nothing is saved")
  json.try_decode<Session>(saved) else panic("the saved session can't be read")
}

// Finishes the window that the page has dealt, which is far quicker than `restore`'s sixty clicks.
pub fn finish_saved(tab: BrowserTab, swaps: Str = flawless) {
  var sitting = saved_in(tab)
  fill_frame(edit sitting, swaps)
  sitting.let_sun_in()
  tab.store(:session, "session", json.encode(sitting))
  tab.reload()
}

pub fn open_saved(saved: Str) -> BrowserTab {
  tab = open_blank_tab()
  tab.store(:session, "session", saved)
  tab.visit("/")
  tab
}

pub fn open_after(windows: [Text]) -> BrowserTab { open_saved(json.encode(played(windows))) }

pub fn open_full_frame() -> BrowserTab { open_saved(json.encode(full_frame())) }
