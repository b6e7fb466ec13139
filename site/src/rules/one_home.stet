// Proves that the colors alone decide where each pane belongs.
part of rose

// Nobody is blamed for a window that looks right, since only one arrangement has smooth rings. The
// anchors rule out those that are turned, mirrored or inside out.
pub proof fn only_one_arrangement_is_smooth(judged: Rose, socket: Socket) {
  require has_smooth_rings(judged)
  claim judged.board.is_home(socket)

  // Each ring runs one way round, and has two anchors that settle which way and from where.
  first = socket - frame.spoke(socket)
  runs_one_way(judged, first + if frame.ring(socket) == 1 { 3 } else { 0 })
  runs_one_way(judged, first + if frame.ring(socket) == 1 { 8 } else { 11 })
  runs_one_way(judged, socket)
}

pub proof fn the_made_window_is_smooth(made: Rose) {
  require every pane: Pane { made.board.is_home(pane) }
  claim has_smooth_rings(made)

  prove every at in 1..frame.size {
    if frame.spoke(at) > 0 { looks_smooth(made, at - 1, at) }
  } by {
    prove made.board.pane_at(:socket(at - 1)) == at - 1 and made.board.pane_at(:socket(at)) == at
    design.rings_are_smooth(made.design, at - 1, at)
  }
}

spec fn has_smooth_rings(judged: Rose) -> Bool {
  every at in 1..frame.size { frame.spoke(at) == 0 or looks_smooth(judged, at - 1, at) }
}

// Whether the panes in these two sockets are equally light, and one step of hue apart either way.
spec fn looks_smooth(judged: Rose, left: Socket, right: Socket) -> Bool {
  left_pane = judged.board.pane_at(:socket(left)) else return false
  right_pane = judged.board.pane_at(:socket(right)) else return false
  (a, b) = (judged.design.shade(left_pane), judged.design.shade(right_pane))
  a.lightness == b.lightness and glass.degrees_apart(a.hue, b.hue) == judged.design.grade.hue_step
}

spec fn held(judged: Rose, socket: Socket) -> Pane { judged.board.pane_at(:socket(socket)) else 0 }

// The pane that was made this many spokes clockwise from another.
spec fn turned(pane: Int, spokes: Int) -> Int { pane - pane % 12 + (pane + spokes).floor_mod(12) }

proof fn close_shades_were_neighbors(design: Design, a: Pane, b: Pane) {
  require design.shade(a).lightness == design.shade(b).lightness
  require glass.degrees_apart(design.shade(a).hue, design.shade(b).hue) == design.grade.hue_step
  claim b == turned(a, 1) or b == turned(a, -1)
}

proof fn holds_neighbors(judged: Rose, at: Socket) {
  require has_smooth_rings(judged), frame.spoke(at) > 0

  spec (a, b) = (held(judged, at - 1), held(judged, at))
  claim judged.board.place_of(a) == :socket(at - 1) and judged.board.place_of(b) == :socket(at)
  claim b == turned(a, 1) or b == turned(a, -1)

  prove looks_smooth(judged, at - 1, at)
  close_shades_were_neighbors(judged.design, a, b)
}

// A smooth ring can't turn back, since that would take the same pane twice.
proof fn runs_one_way(judged: Rose, at: Socket) {
  require has_smooth_rings(judged)

  spec first = at - frame.spoke(at)
  spec is_clockwise = held(judged, first + 1) == turned(held(judged, first), 1)
  claim judged.board.place_of(held(judged, at)) == :socket(at)
  claim held(judged, at)
    == turned(held(judged, first), if is_clockwise { at - first } else { first - at })

  decreases at

  holds_neighbors(judged, max(at, first + 1))
  if at >= first + 2 {
    runs_one_way(judged, at - 2)
    runs_one_way(judged, at - 1)
  }
}
