// Sessions for the page tests to begin from. A window's swaps are written as the page writes them,
// as in "A4 ↔ A5, C8 ↔ C9". Each pair of panes trades places in turn, wherever they are by then.
import ../rules/frame { Pane }
import ../rules/session { Session }

pub const flawless = ""

// In window 1, this confuses green 150° with jade 180°.
pub const slip = "A6 ↔ A7"

pub const six_swaps = "A2 ↔ A8, A3 ↔ A4, A5 ↔ A7, A10 ↔ A11, B1 ↔ B12, C5 ↔ C6"

// The number that the rules give to a pane or a socket, such as "B7".
pub fn number_of(label: Str) -> Pane {
  frame.sockets.first_where(it => frame.label(it) == label) else panic("there's no socket {label}")
}

// Sets every pane of the current window at home, and then makes these swaps.
pub fn fill_frame(edit sitting: Session, swaps: Str) {
  sitting.rearrange(sitting.current.as_made())
  if swaps == flawless { return }
  for swap in swaps.split_text(", ") {
    (first, some(second)) = swap.cut_text(" ↔ ") else panic("{swap} isn't a swap")
    sitting.move(number_of(first), sitting.current.board.place_of(number_of(second)))
  }
}

// Window 1 with a full frame, before the sun has come in.
pub fn full_frame(swaps: Str = flawless) -> Session {
  var sitting = Session(0)
  fill_frame(edit sitting, swaps)
  sitting
}

// The same, with the loose panes of its first `count` sockets each moved on by one socket.
pub fn muddled_frame(count: Int) -> Session {
  var sitting = full_frame()
  for pane in frame.sockets[..count] { sitting.move(pane, :socket(number_of("A2"))) }

  sitting
}

// Each window was finished with its swaps, and the last is lit.
pub fn played(windows: [Text]) -> Session {
  var sitting = Session(0)
  for seed, swaps in windows {
    sitting.begin_next(seed)
    fill_frame(edit sitting, swaps)
    sitting.let_sun_in()
  }

  sitting
}

// The same, with the next window dealt.
pub fn dealt_after(windows: [Text]) -> Session {
  var sitting = played(windows)
  sitting.begin_next(windows.size)
  sitting
}

// The step and the first hue of each window that a session has finished.
pub fn arcs(sitting: Session) -> List<(Int, Int)> {
  sitting.finished.map(it => (it.design.grade.hue_step, Int(it.design.first_hue)))
}
