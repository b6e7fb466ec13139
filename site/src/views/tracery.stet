// The shapes of the window, in a square drawing whose center is at 0, 0. Angles are in degrees,
// clockwise from the top.
import ../rules/design { Grade }
import ../rules/frame { Socket }

pub const width = 1040.0
pub const view_box = "-520 -520 1040 1040"
pub const spoke_angle = 30.0
pub const roundel_distance = 392.0
pub const roundel_radius = 92.0

// Half the thickness of the stone between two spokes.
const half_mullion = 7.0

// This is in the drawing's own units, whatever size it's shown at.
pub data DrawingPoint { x: F64, y: F64 }

pub fn polar(distance: F64, angle: F64) -> DrawingPoint {
  DrawingPoint { x: distance * angle.to_radians().sin(), y: -distance * angle.to_radians().cos() }
}

fn DrawingPoint.moved(self, distance: F64, angle: F64) -> DrawingPoint {
  step = polar(distance, angle)
  DrawingPoint { x: @x + step.x, y: @y + step.y }
}

// The point as it's written in a path or a transform.
pub fn DrawingPoint.coordinates(self) -> Text { "{@x.to_fixed(1)} {@y.to_fixed(1)}" }

pub fn angle_of(socket: Socket) -> F64 { (F64(frame.spoke(socket)) + 0.5) * spoke_angle }

// The outline of a socket, as if its spoke pointed straight up. Finer windows have more lobes.
pub fn outline(socket: Socket, grade: Grade) -> Text {
  match frame.Ring.all[frame.ring(socket)] {
    :inner => lancet(foot: 68.0, notch: 71.0, shoulder: 134.0, tip: 184.0)
    :middle => lancet(foot: 168.0, notch: 199.0, shoulder: 230.0, tip: 297.0)
    :outer => foil(4 + Int(grade))
  }
}

// A pointed arch that widens with its spoke. Its notch fits over the tip of the one below.
fn lancet(foot: F64, notch: F64, shoulder: F64, tip: F64) -> Text {
  (low, high) = (half_width(foot), half_width(shoulder))
  (bend, notch_bend) = (0.4 * shoulder + 0.6 * tip, 0.3 * foot + 0.7 * notch)
  """
    M {-low} {-foot} L {-high} {-shoulder} Q {-high} {-bend} 0 {-tip}
    Q {high} {-bend} {high} {-shoulder} L {low} {-foot}
    Q {low * 0.6} {-notch_bend} 0 {-notch}
    Q {-low * 0.6} {-notch_bend} {-low} {-foot} Z
    """
}

fn half_width(distance: F64) -> F64 {
  (distance * (spoke_angle / 2.0).to_radians().tan() - half_mullion).round()
}

// A ring of round lobes, such as a quatrefoil, that just fits in a roundel.
fn foil(lobes: Int) -> Text {
  turn = 360.0 / F64(lobes)
  half_turn = (turn / 2.0).to_radians()
  reach = (roundel_radius - 6.0) / (half_turn.cos() + half_turn.sin())
  lobe = (reach * half_turn.sin()).floor()
  center = polar(roundel_distance, 0.0)
  cusps = List.filled_by(lobes + 1, at => center.moved(reach, (F64(at) + 0.5) * turn).coordinates())
  "M {cusps.join(" A {lobe} {lobe} 0 0 1 ")} Z"
}

// The middle of a socket's glass, where a rivet or a label goes.
pub fn center_of(socket: Socket) -> DrawingPoint {
  polar([136.0, 238.0, roundel_distance][frame.ring(socket)], angle_of(socket))
}

// A curve from beside one socket's label to beside another's. It keeps to its left, so the two
// arrows of a swap don't lie on each other.
pub fn arrow(from: Socket, to: Socket) -> Text {
  (start, end) = (center_of(from), center_of(to))
  left = (end.x - start.x).atan2(start.y - end.y).to_degrees() - 90.0
  middle = DrawingPoint { x: (start.x + end.x) / 2.0, y: (start.y + end.y) / 2.0 }
  (tail, head) = (start.moved(32.0, left + 25.0), end.moved(36.0, left - 25.0))
  "M {tail.coordinates()} Q {middle.moved(56.0, left).coordinates()} {head.coordinates()}"
}

// The socket that a pane dropped here belongs to. The stone round a socket counts as part of it.
pub fn socket_near(point: DrawingPoint) -> Socket? {
  distance = point.x.hypot(point.y)
  if distance < 56.0 or distance > width / 2.0 { return none }
  angle = point.x.atan2(-point.y).to_degrees().floor_mod(360.0)
  spoke = (angle / spoke_angle).floor().to_int_clamped(0, frame.spokes - 1)

  // The inner ring's arches are pointed, so they reach furthest along the middle of their spoke.
  inner_reach = 192.0 - 0.2 * (angle - angle_of(spoke)).powi(2)
  ring = [inner_reach, 302.0].count(reach => distance > reach)
  ring * frame.spokes + spoke
}

expect frame.sockets.all(socket => socket_near(center_of(socket)) == socket)
expect socket_near(polar(20.0, 45.0)) is none and socket_near(polar(600.0, 45.0)) is none
expect socket_near(polar(178.0, 45.0)) == 1 and socket_near(polar(178.0, 57.0)) == 13
