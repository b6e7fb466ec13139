// The first half of a double press on a button can put glass where that button was, and the second
// half mustn't choose it. Stet's own guard only covers clicks, and glass acts on the release.
import browser
import ../rules/gesture { PixelPoint }
import ./places

// The two halves come within this time, and a finger's within this many pixels.
const double_press_time = 500ms
const double_tap_slack = 32.0

// Where a button was clicked, for as long as that could be the first half of a double press.
var first_half: PixelPoint? = none

task watch_buttons {
  window.on_click(event => {
    button = event.target?.as<Element>()?.closest("button:not(.slot)")
    if button is not none { remember_first_half(places.point_of(event)) }
  }, capture: true)
}

action remember_first_half(at: PixelPoint) {
  restart if running

  @first_half = at
  await sleep(double_press_time)
  @first_half = none
}

pub fn is_second_half(event: browser.PointerEvent) -> Bool {
  slack = if event.pointer_type == "touch" { double_tap_slack } else { gesture.click_slack }
  @first_half is some(first) and first.distance_to(places.point_of(event)) <= slack
}
