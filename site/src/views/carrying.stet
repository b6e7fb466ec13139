// Dragging a pane. Nothing moves until the drop, so an interrupted drag has nothing to undo.
import browser
import page
import extra/sortable/dragging
import ../rules/board { Place }
import ../workshop
import ./tracery

// A click may wander this many pixels. A pane that goes any further has been carried.
const click_slack = 16.0

// Where the pane was lifted from, and where it would land.
pub var origin: Place? = none
pub var target: Place? = none

var pressed_at = dragging.Point { x: 0.0, y: 0.0 }

live drag =
  dragging.drag<Place>(on.lift: lift(value), on.follow: aim(), on.drop: drop(), on.cancel: forget())

// A drag is about the window as it was pressed, so it ends if anything else changes that.
task end_stale_drag {
  restart on workshop.rose, workshop.is_lit

  cancel()
}

// The page can scroll or be laid out afresh while the pointer rests.
task keep_aiming {
  run while @origin is not none

  loop {
    _ = await Window.next_frame()
    aim()
  }
}

// Glass has `touch-action: none`, so a finger can lift it without first resting on it.
pub fn press(place: Place, event: PointerEvent) {
  if place.is_fixed() or workshop.rose.board.pane_at(place) is none { return }
  if @drag.begin(place, event.handle, on_handle: true) {
    @pressed_at = dragging.Point { x: event.client_x, y: event.client_y }
  }
}

// A quick flick may have only the one move that lifts the pane, so that has to aim it too.
fn lift(from: Place) {
  @origin = from
  aim()
}

fn aim() {
  pointer = @drag.pointer
  @target = place_at(pointer)
  if (pointer.x - @pressed_at.x).hypot(pointer.y - @pressed_at.y) > click_slack { prevent_click() }
}

// The browser would take a release over the place that was pressed for a click on it.
fn prevent_click() { @drag.capture_in(document.body) }

fn drop() {
  if @origin is some(from) and place_at(@drag.pointer) is some(to) and from != to {
    workshop.make_move(from, to)
  }

  forget()
}

pub fn cancel() {
  if @drag.is_pressed { prevent_click() }
  @drag.stop()
  forget()
}

fn forget() { (@origin, @target) = (none, none) }

fn place_at(pointer: dragging.Point) -> Place? {
  for slot in 0..board.crate_size {
    if is_over(try page.rect("#slot-{slot}"), pointer) { return :slot(slot) }
  }

  box = try page.rect("#frame")
  x = ((pointer.x - box.x) / box.width - 0.5) * tracery.width
  y = ((pointer.y - box.y) / box.height - 0.5) * tracery.width
  :socket(try tracery.socket_near(tracery.Point { x, y }))
}

// This allows a few pixels, so that there's no crack between two slots.
fn is_over(box: page.Rect, pointer: dragging.Point) -> Bool {
  box.overlaps(page.Rect { x: pointer.x - 3.0, y: pointer.y - 3.0, width: 6.0, height: 6.0 })
}

pub view CarriedPane() {
  if @origin is some(from) and workshop.rose.color_at(from) is some(color) {
    <div
      class="carried"
      style.left="{@drag.pointer.x}px"
      style.top="{@drag.pointer.y}px"
      style.background-color="{color}"
    ></div>
  }
}
