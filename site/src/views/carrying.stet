// Clicking and dragging glass. Nothing happens until the release, so an interrupted press has
// nothing to undo.
import browser
import page
import ../rules/board { Place, Slot }
import ../rules/frame { Socket }
import ../rules/gesture { Hand, Point, Press }
import ../workshop
import ./tracery

// The two halves of a double press come within this time, and a finger's within this many pixels.
const double_press_time = 500ms
const double_tap_slack = 32.0

var hand = Hand()
var held_at = Point { x: 0.0, y: 0.0 }
var aimed_at: Place? = none

// Where a button was clicked, for as long as that could be the first half of a double press.
var first_half: Point? = none

// Where the pane was lifted from, and where it would land.
pub live origin = @hand.carried()
pub live target = if @origin is none { none } else { @aimed_at }

// A press is about the window as it was pressed, so it ends if anything else changes that.
task end_stale_press {
  restart on workshop.rose, workshop.is_lit

  cancel()
}

// The page can scroll or be laid out afresh while the pointer rests.
task keep_aiming {
  run while @origin is not none

  loop {
    _ = await Window.next_frame()
    aim()
  }
}

task watch_buttons {
  window.on_click(event => {
    button = event.target?.as<Element>()?.closest("button:not(.slot)")
    if button is not none { remember_first_half(point_of(event)) }
  }, capture: true)
}

action remember_first_half(at: Point) {
  restart if running

  @first_half = at
  await sleep(double_press_time)
  @first_half = none
}

// This follows the pointer for as long as it's drawn, and shows the pane that it carries.
pub view Carrying() {
  task listen {
    on_exit(() => cancel())
    window.on_pointerdown(event => press(event))
    window.on_pointermove(event => follow(event))
    window.on_pointerup(event => release(event))
    window.on_pointercancel(event => if @hand.is_following(event.pointer_id) { cancel() })
    window.on_blur(_ => cancel())

    // A finger that rests would open a menu. On a Mac, a click with Ctrl is meant to.
    window.on_contextmenu(event => {
      if @hand.is_pressing() and not event.ctrl_key { event.prevent_default() }
    })
  }

  if @origin is some(from) and workshop.rose.color_at(from) is some(color) {
    <div
      class="carried"
      style.left="{@held_at.x}px"
      style.top="{@held_at.y}px"
      style.background-color="{color}"
    ></div>
  }
}

// A key or a screen reader clicks without a press. A pointer's click was settled at its release.
pub fn click(place: Place, event: PointerEvent) {
  if event.click_count == 0 { workshop.touch(place) }
}

pub fn cancel() { @hand.cancel() }

fn press(event: browser.PointerEvent) {
  // A second finger ends the first one's press, wherever it lands, and begins none of its own. No
  // finger is primary again until all have lifted.
  cancel()
  if not event.is_primary or event.button != 0 { return }

  // The browser sends a finger's events to whatever it thinks was meant, which can be a neighbor of
  // the pane that was touched. So its guess only counts on the stone.
  guessed = place_of(event.target?.as<Element>())
  touched = place_of(document.element_from_point(event.client_x, event.client_y))
  place = touched else guessed else return
  can_lift = not place.is_fixed() and workshop.rose.board.pane_at(place) is not none
  @hand.begin(Press {
    pointer: event.pointer_id,
    start: point_of(event),
    zoom: window.visual_viewport?.scale else 1.0,
    chooses: if is_second_half(event) { none } else { place },
    lifts: if can_lift { touched } else { none },
  })
}

fn follow(event: browser.PointerEvent) {
  if not @hand.is_following(event.pointer_id) { return }

  // The main button is up, so its release was never heard.
  if event.buttons & 1 == 0 { return cancel() }

  @held_at = point_of(event)
  @hand.follow(event.pointer_id, @held_at)
  if @origin is not none {
    aim()

    // This keeps whatever the pane passes over from lighting up.
    document.body.set_pointer_capture(event.pointer_id) catch _ {}
  }
}

fn aim() { @aimed_at = place_at(@held_at) }

fn release(event: browser.PointerEvent) {
  end = point_of(event)
  match @hand.release(event.pointer_id, end) {
    :click(place) => workshop.touch(place)
    :drag(from) => if place_at(end) is some(to) and from != to { workshop.make_move(from, to) }
    :nothing => {}
  }
}

// The first half of a double press on a button can put glass where that button was.
fn is_second_half(event: browser.PointerEvent) -> Bool {
  slack = if event.pointer_type == "touch" { double_tap_slack } else { gesture.click_slack }
  @first_half is some(first) and first.distance_to(point_of(event)) <= slack
}

fn point_of(event: MouseEvent) -> Point { Point { x: event.client_x, y: event.client_y } }

fn place_of(element: Element?) -> Place? {
  (kind, number) = (try (try element).closest(".socket, .slot")).id.cut('-')
  at = try (try number).to_int()
  if kind == "slot" { :slot(try Slot.of(at)) } else { :socket(try Socket.of(at)) }
}

// Where a pane that's let go here lands.
fn place_at(point: Point) -> Place? {
  for slot in 0..board.crate_size {
    if is_over(try page.rect("#slot-{slot}"), point) { return :slot(slot) }
  }

  box = try page.rect("#frame")
  x = ((point.x - box.x) / box.width - 0.5) * tracery.width
  y = ((point.y - box.y) / box.height - 0.5) * tracery.width
  :socket(try tracery.socket_near(tracery.Point { x, y }))
}

// This allows a few pixels, so that there's no crack between two slots.
fn is_over(box: page.Rect, point: Point) -> Bool {
  box.overlaps(page.Rect { x: point.x - 3.0, y: point.y - 3.0, width: 6.0, height: 6.0 })
}
