// One sitting: the windows that the sun has judged, and the one that's being worked on.
import json { Json }
import ./another_try
import ./board { Board, Place }
import ./follow_up
import ./frame { Pane }
import ./mixup { Pair }
import ./planner { Plan, Reason }
import ./rose { Rose }
import ./design

// `reason` is why the current window was chosen. Once it's lit, it's also the last of `finished`.
pub type Session {
  pub readonly finished: List<Rose>,
  pub readonly current: Rose,
  pub readonly reason: Reason,
  pub readonly is_lit: Bool,
}
  // Only full windows are judged.
  claim every judged in @finished { judged.board.is_full() }
  claim if @is_lit { @finished.last() == @current }

pub Session is Json

pub fn Session.new(seed: Int) -> Session {
  claim result.finished.is_empty() and result.current.design == design.opening
  claim result.has_just_begun_window()

  Session.dealing(planner.next([]), [], seed)
}

// The window on the bench is the one that was planned, and nothing has been done to it yet.
pub spec fn Session.has_just_begun_window(self) -> Bool {
  planner.next(@finished) == Plan { design: @current.design, reason: @reason }
    and @current.board.is_freshly_dealt()
    and not @is_lit
}

fn Session.dealing(plan: Plan, take finished: List<Rose>, seed: Int) -> Session {
  proved require every judged in finished { judged.board.is_full() }

  current = Rose { design: plan.design, board: Board.deal(seed) }
  Session { finished, current, reason: plan.reason, is_lit: false }
}

// The current window's number, counting from 1.
pub fn Session.number(self) -> Int {
  if @is_lit { @finished.size } else { @finished.size + 1 }
}

// `may_slide` is the player's switch, "Slide panes along".
pub fn Session.move(edit self, pane: Pane, to: Place, may_slide: Bool = false) {
  // A result can't be mended after the sun has shown it.
  claim if old @is_lit { identical(self, old self) }
  claim @differs_only_in_board(old self)

  spec earlier = old @current.board
  spec slides = may_slide and earlier.is_slide(pane, to)
  claim if not @is_lit and not slides { @current.board.is_after_move(earlier, pane, to) }
  claim if not @is_lit and slides { @current.board.is_after_slide(earlier, pane, to) }

  if @is_lit { return }
  if may_slide { @current.board.slide_or_move(pane, to) } else { @current.board.move(pane, to) }
}

// Goes back to an earlier arrangement of the current window, for Undo.
pub fn Session.rearrange(edit self, take earlier: Rose) {
  claim if old @is_lit { identical(self, old self) }
  claim @differs_only_in_board(old self)

  // Work on other glass is never passed off as work on this.
  claim @current == earlier or identical(self, old self)
  claim if not @is_lit and earlier.design == @current.design { @current == earlier }

  if not @is_lit and earlier.design == @current.design { @current = earlier }
}

pub spec fn Session.differs_only_in_board(self, earlier: Session) -> Bool {
  @finished == earlier.finished
    and @current.design == earlier.current.design
    and @reason == earlier.reason
    and @is_lit == earlier.is_lit
}

pub fn Session.let_sun_in(edit self) {
  // A full window counts exactly once.
  spec counts = not old @is_lit and old @current.board.is_full()
  claim if counts { @is_lit and @finished == old @finished + [old @current] }
  claim if not counts { identical(self, old self) }
  claim @current == old @current and @reason == old @reason

  if @is_lit or not @current.board.is_full() { return }
  @finished.push(@current)
  @is_lit = true
}

pub fn Session.begin_next(edit self, seed: Int) {
  // Work that hasn't been judged is never thrown away.
  claim if not old @is_lit { identical(self, old self) }
  claim @finished == old @finished and not @is_lit
  claim if old @is_lit { @has_just_begun_window() }

  // Whatever the planner does, a window with mistakes is followed by a finer one across them.
  spec judged = old @current
  claim if old @is_lit and judged.design.grade != :hairline {
    judged.mistakes().is_empty() or follow_up.follows_up(@current.design, judged)
  }

  if @is_lit {
    self = Session.dealing(planner.next(@finished), @finished, seed)
  }
}

// Whether the player has set a pane in a window that the sun hasn't judged.
pub fn Session.has_work_on_bench(self) -> Bool {
  claim result
    == (not @is_lit and any pane: Pane {
      not frame.is_anchor(pane) and @current.board.place_of(pane) is :socket(_)
    })

  not @is_lit and not @current.board.has_only_anchors()
}

pub fn Session.try_again(edit self, pair: Pair, seed: Int) {
  // No pane that the player has set is thrown away, and no finished window changes.
  claim if old @has_work_on_bench() { identical(self, old self) }
  claim @finished == old @finished

  claim if not mixup.is_still_open(@finished, pair) { identical(self, old self) }
  claim if mixup.is_still_open(@finished, pair) and not old @has_work_on_bench() {
    another_try.plan_for(@finished, pair) == Plan { design: @current.design, reason: @reason }
      and @current.board.is_freshly_dealt()
      and not @is_lit
  }

  if @has_work_on_bench() { return }
  plan = another_try.plan_for(@finished, pair) else return
  self = Session.dealing(plan, @finished, seed)
}

// However the panes got home, a flawless try clears the mix-up that it was dealt for.
pub proof fn a_flawless_try_clears(before: Session, pair: Pair, seed: Int, flawless: Board) {
  require mixup.is_still_open(before.finished, pair) and not before.has_work_on_bench()
  require every pane: Pane { flawless.is_home(pane) }

  spec after = after_try(before, pair, seed, flawless)
  claim after.is_lit and not mixup.is_still_open(after.finished, pair)
}

// Only that proof uses this, which takes a session through a try as the page would.
fn after_try(take sitting: Session, pair: Pair, seed: Int, board: Board) -> Session {
  sitting.try_again(pair, seed)
  sitting.rearrange(Rose { ..sitting.current, board })
  sitting.let_sun_in()
  sitting
}
