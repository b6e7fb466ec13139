// Follows a mouse, a pen or a finger over the glass, and turns its presses into clicks and drags.
// Nothing happens until the release, so an interrupted press has nothing to undo.
import browser
import ../rules/board { Place }
import ../rules/gesture { Hand, PixelPoint, Press }
import ../workshop
import ./double_press
import ./places

var hand = Hand()
pub var held_at = PixelPoint { x: 0.0, y: 0.0 }
var aimed_at: Place? = none

// Where the pane was lifted from, and where it would land.
pub live origin = @hand.carried()
pub live target = if @origin is none { none } else { @aimed_at }

// A press is about the window as it was pressed, so it ends if anything else changes that.
task end_stale_press {
  restart on workshop.rose, workshop.is_lit

  cancel()
}

// The page can scroll or be laid out afresh while the pointer rests.
task keep_aiming {
  run while @origin is not none

  loop {
    _ = await Window.next_frame()
    aim()
  }
}

// This draws nothing. The pointer is followed for as long as it's on the page.
pub view Listener() {
  task listen {
    on_exit(() => cancel())
    window.on_pointerdown(event => begin(event))
    window.on_pointermove(event => follow(event))
    window.on_pointerup(event => release(event))
    window.on_pointercancel(event => if @hand.is_following(event.pointer_id) { cancel() })
    window.on_blur(_ => cancel())

    // A finger that rests would open a menu. On a Mac, a click with Ctrl is meant to.
    window.on_contextmenu(event => {
      if @hand.is_pressing() and not event.ctrl_key { event.prevent_default() }
    })
  }
}

// A key or a screen reader clicks without a press. A pointer's click was settled at its release.
pub fn click(place: Place, event: PointerEvent) {
  if event.click_count == 0 { workshop.choose(place) }
}

pub fn cancel() { @hand.cancel() }

fn begin(event: browser.PointerEvent) {
  // A second finger ends the first one's press, wherever it lands, and begins none of its own. No
  // finger is primary again until all have lifted.
  cancel()
  if not event.is_primary or event.button != 0 { return }
  if press_of(event) is some(press) { @hand.begin(press) }
}

// The browser's guess only counts on the stone, where it can choose a place but lifts no pane.
fn press_of(event: browser.PointerEvent) -> Press? {
  start = places.point_of(event)
  pressed = places.drawn_at(start)
  meant = pressed else places.guessed_by_browser(event) else return none
  Press {
    pointer: event.pointer_id,
    start,
    zoom: window.visual_viewport?.scale else 1.0,
    chooses: if double_press.is_second_half(event) { none } else { meant },
    lifts: if can_lift(meant) { pressed } else { none },
  }
}

fn can_lift(place: Place) -> Bool {
  not place.is_fixed() and workshop.rose.board.pane_at(place) is not none
}

fn follow(event: browser.PointerEvent) {
  if not @hand.is_following(event.pointer_id) { return }

  // The main button is up, so its release was never heard.
  if event.buttons & 1 == 0 { return cancel() }

  @held_at = places.point_of(event)
  @hand.follow(event.pointer_id, @held_at)
  if @origin is not none {
    aim()

    // This keeps whatever the pane passes over from lighting up.
    document.body.set_pointer_capture(event.pointer_id) catch _ {}
  }
}

fn aim() { @aimed_at = places.landing_at(@held_at) }

fn release(event: browser.PointerEvent) {
  end = places.point_of(event)
  match @hand.release(event.pointer_id, end) {
    :click(place) => workshop.choose(place)
    :drag(from) => if places.landing_at(end) is some(to) and from != to {
      workshop.make_move(from, to)
    }
    :nothing => {}
  }
}
