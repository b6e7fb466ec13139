// The session that's being played. Views read it from here, and change it by these functions.
import storage
import extra/undo { History }
import ./rules/board { Place }
import ./rules/mixup { Pair }
import ./rules/rose { Rose }
import ./rules/session { Session }

var first_session = Session(new_seed())

// Results are about one screen and one sitting, so they outlast a reload but not the tab.
live saved =
  storage.slot("session", @first_session, area: :session, on.outside_change: adopt_saved())

live sitting = @saved.value

// Whether this session took the place of one that couldn't be read. The first move saves over that
// one, but this lasts until the sun comes in, so that the notice's going can't shift any glass.
pub var lost_last_session = @saved.is_unreadable

var history = History<Rose>.new()

// The first of the two places that make a move. It may hold a pane or be empty.
pub var chosen: Place? = none

// Whether the last thing that the player tried was to move or cover an anchor.
pub var met_anchor = false

// The switch, "Slide panes along". It isn't saved, and Undo doesn't flip it.
pub var may_slide = false

pub live rose = @sitting.current
pub live reason = @sitting.reason
pub live finished = @sitting.finished
pub live is_lit = @sitting.is_lit
pub live has_work_on_bench = @sitting.has_work_on_bench()
pub live can_undo = @history.can_undo()
pub live number = @sitting.number()

fn new_seed() -> Int { Random.below(1_000_000_000) }

pub fn set_may_slide(is_on: Bool) { @may_slide = is_on }

// The player chooses a place by a click, a tap or a key. Choosing a second makes the move between
// the two.
pub fn choose(place: Place) {
  if place.is_fixed() {
    @met_anchor = true
  } else if @chosen == place {
    let_go()
  } else if @chosen is some(first) and not is_change_of_mind(first, place) {
    make_move(first, place)
  } else {
    (@chosen, @met_anchor) = (place, false)
  }
}

// Someone who goes from one loose pane to another, or one gap to another, wants the second instead.
fn is_change_of_mind(first: Place, second: Place) -> Bool {
  panes = [first, second].count(place => @rose.board.pane_at(place) is not none)
  panes == 0 or (panes == 2 and first is :slot(_) and second is :slot(_))
}

// If both places hold a pane, the first's is the one that's moved.
pub fn make_move(first: Place, second: Place) {
  (@chosen, @met_anchor) = (none, second.is_fixed())
  (pane, to) = @rose.board.move_between(first, second) else return
  if to.is_fixed() { return }
  @history.record(@rose)
  is_switched_on = @may_slide
  @saved.change(it => it.move(pane, to, may_slide: is_switched_on))
}

pub fn undo_move() {
  let_go()
  var earlier = copy @rose
  if @history.undo(edit earlier) { @saved.change(it => it.rearrange(copy earlier)) }
}

pub fn let_sun_in() {
  forget_moves()
  @lost_last_session = false
  @saved.change(it => it.let_sun_in())
}

pub fn begin_next() {
  forget_moves()
  seed = new_seed()
  @saved.change(it => it.begin_next(seed))
}

pub fn try_again(pair: Pair) {
  forget_moves()
  seed = new_seed()
  @saved.change(it => it.try_again(pair, seed))
}

pub fn start_over() {
  forget_moves()
  @saved.set(Session(new_seed()))
}

fn adopt_saved() {
  forget_moves()
  @lost_last_session = @saved.is_unreadable
}

fn forget_moves() {
  let_go()
  @history.clear()
}

pub fn let_go() { (@chosen, @met_anchor) = (none, false) }
