// Finds sockets and slots on the screen. Picking a pane up is exact, so that a press on the stone
// lifts nothing, and goes by the shapes that are drawn. Setting it down is forgiving, so that it
// can't fall between two places, and goes by their geometry.
import browser
import page
import ../rules/board { Place, Slot }
import ../rules/frame { Socket }
import ../rules/gesture { PixelPoint }
import ./tracery

pub fn point_of(event: MouseEvent) -> PixelPoint {
  PixelPoint { x: event.client_x, y: event.client_y }
}

// The place whose own shape is at this point. The stone has none.
pub fn drawn_at(point: PixelPoint) -> Place? {
  drawn_by(document.element_from_point(point.x, point.y))
}

// The browser sends a finger's events to whatever it thinks was meant, which can be a neighbor of
// the place that was touched.
pub fn guessed_by_browser(event: browser.PointerEvent) -> Place? {
  drawn_by(event.target?.as<Element>())
}

fn drawn_by(element: Element?) -> Place? {
  (kind, number) = (try (try element).closest(".socket, .slot")).id.cut('-')
  at = try (try number).to_int()
  if kind == "slot" { :slot(try Slot.of(at)) } else { :socket(try Socket.of(at)) }
}

// Where a pane that's let go at this point lands. The stone round a place counts as part of it.
pub fn landing_at(point: PixelPoint) -> Place? {
  for slot in 0..board.crate_size {
    if is_over(try page.rect("#slot-{slot}"), point) { return :slot(slot) }
  }

  box = try page.rect("#frame")
  x = ((point.x - box.x) / box.width - 0.5) * tracery.width
  y = ((point.y - box.y) / box.height - 0.5) * tracery.width
  :socket(try tracery.socket_near(tracery.DrawingPoint { x, y }))
}

// This allows a few pixels, so that there's no crack between two slots.
fn is_over(box: page.Rect, point: PixelPoint) -> Bool {
  box.overlaps(page.Rect { x: point.x - 3.0, y: point.y - 3.0, width: 6.0, height: 6.0 })
}
