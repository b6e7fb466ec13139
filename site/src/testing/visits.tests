// Opens the page on a given session, and reaches the one that it has saved.
import json
import test_tabs { BrowserTab, open_blank_tab }
import ../rules/session { Session }
import ./sessions { fill_frame, flawless, full_frame, played }

// This is how storage gets a session that the page itself didn't save.
pub fn store_text(tab: BrowserTab, text: Str, is_heard: Bool = true) {
  tab.store(:session, "session", text, is_heard: is_heard)
}

// Two copies of the page in one tab's history share its storage, and Back can wake the older one
// without its having heard what the other saved.
pub fn save_unheard(tab: BrowserTab, sitting: Session) {
  store_text(tab, json.encode(sitting), is_heard: false)
}

pub fn saved_in(tab: BrowserTab) -> Session {
  saved = tab.stored(:session, "session") else panic("nothing is saved")
  json.try_decode<Session>(saved) else panic("the saved session can't be read")
}

// Finishes the window that the page has dealt, which is far quicker than `restore`'s sixty clicks.
pub fn finish_saved(tab: BrowserTab, swaps: Str = flawless) {
  var sitting = saved_in(tab)
  fill_frame(edit sitting, swaps)
  sitting.let_sun_in()
  store_text(tab, json.encode(sitting))
  tab.reload()
}

pub fn open_saved(text: Str) -> BrowserTab {
  tab = open_blank_tab()
  store_text(tab, text)
  tab.visit("/")
  tab
}

pub fn open_session(sitting: Session) -> BrowserTab { open_saved(json.encode(sitting)) }

pub fn open_full_frame() -> BrowserTab { open_session(full_frame()) }

// The last of these windows, in the sun.
pub fn open_after(windows: [Text]) -> BrowserTab { open_session(played(windows)) }

pub fn open_map_after(windows: [Text]) -> BrowserTab {
  tab = open_after(windows)
  tab.click("Your map")
  tab
}

// A mouse comes with a laptop's screen, and a finger with a phone's.
pub type Device = mouse | finger

// Without a session, it's a first visit.
pub fn open_with(device: Device, sitting: Session?) -> BrowserTab {
  tab = open_blank_tab()
  if device == :finger {
    tab.add_touch_screen()
    tab.resize(375, 667)
  } else {
    tab.resize(1280, 800)
  }

  if sitting is some(saved) { store_text(tab, json.encode(saved)) }
  tab.visit("/")
  tab
}
