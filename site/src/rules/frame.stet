// The stone frame that every window shares: three rings of twelve sockets.
pub const spokes = 12
pub const size = 36

// Sockets are numbered clockwise from the top, and then ring by ring from the center outward.
pub type Socket = Int where 0 <= it < size

// A pane has the number of the socket that is its home.
pub type Pane = Socket

pub table Ring | letter: Str {
  inner        | "A"
  middle       | "B"
  outer        | "C"
}

pub const sockets: List<Socket> = List.filled_by(size, socket => socket)

// The inner ring is 0, and the outer one is 2.
pub fn ring(socket: Socket) -> Int { socket / spokes }

pub fn spoke(socket: Socket) -> Int { socket % spokes }

// The claims about smooth rings and spokes would say nothing if these gave a socket no neighbors.
pub proof fn sockets_go_ring_by_ring(socket: Socket) {
  claim 0 <= spoke(socket) < 12 and socket == 12 * ring(socket) + spoke(socket)
}

// The anchors show the first and the last hue at both the palest and the darkest lightness. So a
// window that's turned, mirrored or inside out doesn't fit them, and each pane has only one home.
pub fn is_anchor(socket: Socket) -> Bool {
  if ring(socket) == 1 { spoke(socket) is 3 | 8 } else { spoke(socket) is 0 | 11 }
}

// The label that fell off, such as "B7".
pub fn label(pane: Pane) -> Text { "{Ring.all[ring(pane)].letter}{spoke(pane) + 1}" }

expect sockets.filter(is_anchor).map(label) == ["A1", "A12", "B4", "B9", "C1", "C12"]
