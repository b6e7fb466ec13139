// A mouse or a finger that goes to exact points of the screen.
import test_tabs { BrowserTab, css }
import ../rules/session { Session }
import ./visits { Device, open_with }

// Pixels from the screen's top left.
pub type Spot = (F64, F64)

pub fn middle_of(tab: BrowserTab, place: Str) -> Spot {
  box = tab.bounding_box(place)
  (box.x + box.width / 2.0, box.y + box.height / 2.0)
}

pub fn toward(from: Spot, to: Spot, pixels: F64) -> Spot {
  share = pixels / (to.0 - from.0).hypot(to.1 - from.1)
  (from.0 + share * (to.0 - from.0), from.1 + share * (to.1 - from.1))
}

// Presses at the first spot, and lets go at the last.
pub fn press_along(tab: BrowserTab, device: Device, path: [Spot]) {
  screen = css("html")
  for step, (x, y) in path {
    match device {
      :finger => if step == 0 {
        tab.finger_down(screen, x, y)
      } else {
        tab.finger_move(screen, x, y)
      }
      :mouse => {
        tab.point_at(screen, x, y)
        if step == 0 { tab.pointer_down() }
      }
    }
  }

  if device == :finger { tab.finger_up() } else { tab.pointer_up() }
}

// A press comes to the same with "Slide panes along" off or on, so a test that opens the page by
// this runs both ways. Without a session, it's a first visit.
pub fn open_bench(device: Device, sitting: Session?) -> BrowserTab {
  tab = open_with(device, sitting)
  if each(false, true) {
    tab.press_in("Slide panes along", "space")
    tab.focus("Help")  // This scrolls back to the top.
  }

  tab
}
