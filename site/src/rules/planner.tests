// Judges the planner's choices by a plain model. That has its own arithmetic, so that it shares no
// slip with the planner, and it accepts any of the designs that tie.
import ./design { Grade }
import ./fixtures { degrees_along, loose_by_spoke, restored }
import ./frame { Pane }

expect next([]) == Plan { design: design.opening, reason: :opening }

test "no window of its grade takes in more mistakes" (swaps: List<(Pane, Pane)>, grade: Grade) {
  last = restored(grade, 300, swaps: swaps)
  mistakes = last.mistakes()
  if grade == :hairline or mistakes.is_empty() { return }

  plan = next([last])
  counts = rivals(plan.design).map(rival => taken_in(rival, last, mistakes).size)
  expect plan.design.grade == grade.finer() and plan.reason == :follow_up(0, counts.max() else 0)
}

type Swaps = List<(Pane, Pane)> where it.size <= 4
type Windows = List<Swaps> where it.size <= 12

test "each window of a session is the best that could follow" (windows: Windows) {
  var finished = List<Rose>()

  // The flawless windows at the end reach the finest grade, and the mistakes that had to wait.
  for number in 0..windows.size + 8 {
    board = restored(:bold, 0, swaps: windows.get(number) else []).board
    finished.push(Rose { design: next(finished).design, board })
    expect_best_plan(finished)
  }
}

test "a swap of any two spokes, at any grade, gets the best follow-ups" {
  grade = each(Grade.bold, Grade.gentle, Grade.subtle, Grade.faint)
  for at, first in loose_by_spoke {
    for second in loose_by_spoke[..at] {
      var finished: List<Rose> = [restored(grade, 360 - grade.hue_step, swaps: [(first, second)])]
      for _ in 0..3 {
        expect_best_plan(finished)
        finished.push(Rose { design: next(finished).design, board: restored(:bold, 0).board })
      }
    }
  }
}

test "play goes on at the finest grade once every hue of every grade has been tried" {
  var finished = List<Rose>()
  for _ in 0..45 {
    finished.push(Rose { design: next(finished).design, board: restored(:bold, 0).board })
    expect_best_plan(finished)
  }

  expect next(finished).reason == :after_finest and next(finished).design.grade == :hairline
}

fn expect_best_plan(finished: [Rose]) {
  plan = next(finished)

  // The latest window's mistakes come first, and then the oldest window's.
  turns = List.filled_by(finished.size, at => (at - 1).floor_mod(finished.size))
  if turns.first_where(at => not left_over(finished, at).is_empty()) is some(index) {
    judged = finished[index]
    expect plan.reason == :follow_up(index, taken_in(plan.design, judged, judged.mistakes()).size)
    expect_centered(plan.design, judged, left_over(finished, index))
  } else {
    expect plan.design.grade.hue_step == step_with_no_mistakes(finished)
    expect rivals(plan.design)
      .all(it => staleness(it, finished) >= staleness(plan.design, finished))
  }
}

fn expect_centered(design: Design, judged: Rose, waiting: [Mistake]) {
  expect rivals(design).all(it => misfit(it, judged, waiting) >= misfit(design, judged, waiting))

  reached = taken_in(design, judged, waiting)
  mean = reached.sum(it => it.shade.lightness) / reached.size
  step = design.grade.lightness_step
  expect design.lightness == min(max(mean, 59 + step), 79 - step)
}

// How many mistakes a design misses, and then how far the others are from its sixth spoke.
fn misfit(rival: Design, judged: Rose, waiting: [Mistake]) -> (Int, Int) {
  reached = taken_in(rival, judged, waiting)
  gaps = reached.map(it => degrees_along(rival, it.shade.hue) - 5 * rival.grade.hue_step)
  (waiting.size - reached.size, gaps.sum(gap => gap * gap))
}

// How many of a design's hues were tried at its grade, and then how often they were seen at any.
fn staleness(rival: Design, finished: [Rose]) -> (Int, Int) {
  step = rival.grade.hue_step
  hues = List.filled_by(12, spoke => rival.first_hue + spoke * step)
  seen = finished.sum(earlier => hues.count(hue => is_on_arc(earlier.design, hue)))
  (hues.count(hue => was_shown(finished, step, hue)), seen)
}

fn step_with_no_mistakes(finished: [Rose]) -> Int {
  if finer_step(finished[finished.size - 1]) is some(step) { return step }
  for step in [30, 12, 6, 4] {
    if List.filled_by(360 / step, at => at * step).any(hue => not was_shown(finished, step, hue)) {
      return step
    }
  }

  2
}

fn left_over(finished: [Rose], index: Int) -> List<Mistake> {
  step = finer_step(finished[index]) else return []
  finer = finished[index + 1..].filter(later => later.design.grade.hue_step == step)
  mistakes = finished[index].mistakes()
  followed = finer.flat_map(later => taken_in(later.design, finished[index], mistakes))
  mistakes.filter(it => not followed.has(it))
}

// The widest miss, in a window of each step, whose two hues have to be followed up together.
table widest_pair(step: Int) -> Int {
  30   => 120
  12   => 60
  6    => 42
  else => 20
}

fn taken_in(design: Design, judged: Rose, mistakes: [Mistake]) -> List<Mistake> {
  step = judged.design.grade.hue_step
  mistakes.filter(it => {
    along = (it.pane % 12 - it.socket % 12).abs() * step
    is_too_wide = min(along, 360 - along) > widest_pair(step)
    wanted = judged.design.first_hue + it.socket % 12 * step
    is_on_arc(design, it.shade.hue) and (is_too_wide or is_on_arc(design, wanted))
  })
}

fn finer_step(judged: Rose) -> Int? {
  [12, 6, 4, 2].first_where(step => step < judged.design.grade.hue_step)
}

fn rivals(design: Design) -> List<Design> {
  step = design.grade.hue_step
  List.filled_by(360 / step, at => Design { ..design, first_hue: at * step })
}

fn was_shown(roses: [Rose], step: Int, hue: Int) -> Bool {
  roses.any(it => it.design.grade.hue_step == step and is_on_arc(it.design, hue))
}

fn is_on_arc(design: Design, hue: Int) -> Bool {
  degrees_along(design, hue) <= 11 * design.grade.hue_step
}
