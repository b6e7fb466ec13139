// One sitting: the windows that the sun has judged, and the one that's being worked on.
import json { Json }
import ./board { Board, Place }
import ./frame { Pane }
import ./planner { Reason }
import ./rose { Rose }

// `reason` is why the current window was chosen. Once it's lit, it's also the last of `finished`.
pub type Session {
  pub readonly finished: List<Rose>,
  pub readonly current: Rose,
  pub readonly reason: Reason,
  pub readonly is_lit: Bool,
}
  // Only full windows are judged.
  claim every judged in @finished { judged.board.is_full() }
  claim if @is_lit { @finished.last() == @current }

pub Session is Json

pub fn Session.new(seed: Int) -> Session { Session.after([], seed) }

fn Session.after(take finished: List<Rose>, seed: Int) -> Session {
  proved require every judged in finished { judged.board.is_full() }

  plan = planner.next(finished)
  current = Rose { design: plan.design, board: Board.deal(seed) }
  Session { finished, current, reason: plan.reason, is_lit: false }
}

// The current window's number, counting from 1.
pub fn Session.number(self) -> Int {
  if @is_lit { @finished.size } else { @finished.size + 1 }
}

pub fn Session.move(edit self, pane: Pane, to: Place) {
  // A result can't be mended after the sun has shown it.
  claim @finished == old @finished
  claim if old @is_lit { identical(self, old self) }

  if not @is_lit { @current.board.move(pane, to) }
}

// Goes back to an earlier arrangement of the current window, for Undo.
pub fn Session.rearrange(edit self, take earlier: Board) {
  claim @finished == old @finished
  claim if old @is_lit { identical(self, old self) }

  if not @is_lit { @current.board = earlier }
}

pub fn Session.let_sun_in(edit self) {
  // A full window counts exactly once.
  spec counts = not old @is_lit and old @current.board.is_full()
  claim if counts { @is_lit and @finished == old @finished + [old @current] }
  claim if not counts { identical(self, old self) }

  if @is_lit or not @current.board.is_full() { return }
  @finished.push(@current)
  @is_lit = true
}

pub fn Session.begin_next(edit self, seed: Int) {
  // Work that hasn't been judged is never thrown away.
  claim if not old @is_lit { identical(self, old self) }
  claim @finished == old @finished and not @is_lit

  if @is_lit { self = Session.after(@finished, seed) }
}
