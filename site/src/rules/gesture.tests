const pane = Place.socket(3)

const on_pane = Press {
  pointer: 1,
  start: PixelPoint { x: 100.0, y: 200.0 },
  chooses: pane,
  lifts: pane,
}

// The path is in whole pixels from the start, and the press ends at its last point.
fn gesture_of(press: Press, path: [(Int, Int)]) -> Gesture {
  points = path.map(((x, y)) => PixelPoint { x: press.start.x + F64(x), y: press.start.y + F64(y) })
  var hand = Hand()
  hand.begin(press)
  for point in points[..points.size - 1] { hand.follow(press.pointer, point) }

  hand.release(press.pointer, points[points.size - 1])
}

test "a click reaches 12 px in every direction, and no further" {
  for x in -14..=14 {
    for y in -14..=14 {
      wanted: Gesture = if x * x + y * y <= 144 { :click(pane) } else { :drag(pane) }
      expect gesture_of(on_pane, [(x, y)]) == wanted
      expect gesture_of(on_pane, [(x, y), (0, 0)]) == wanted
    }
  }
}

test "the limit is in the screen's pixels, however far the page is zoomed" {
  zoomed = Press { ..on_pane, zoom: 3.0 }
  expect gesture_of(zoomed, [(4, 0)]) == :click(pane)
    and gesture_of(zoomed, [(5, 0)]) == :drag(pane)
}

test "a press that strays from a gap is nothing" {
  on_gap = Press { ..on_pane, lifts: none }
  expect gesture_of(on_gap, [(12, 0)]) == :click(pane)
  expect gesture_of(on_gap, [(13, 0), (0, 0)]) == :nothing
}
