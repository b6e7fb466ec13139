import ./fixtures { restored }
import ./frame { Pane }

expect next([]) == Plan { design: design.opening, reason: :opening }

test "the next window is centered on the swapped panes, in hue and in lightness" {
  // These are 180° and 192°, in the outer ring, whose lightness is 62.
  plan = next([restored(:gentle, 120, swaps: [(29, 30)])])
  expect plan.design == Design { grade: :subtle, first_hue: 156, lightness: 64 }
  expect plan.reason == :follow_up(0, 2)
}

test "mistakes on both sides of 0° are neighbors" {
  plan = next([restored(:gentle, 300, swaps: [(16, 18)])])  // These are 348° and 12°.
  expect plan.design == Design { grade: :subtle, first_hue: 330, lightness: 69 }
}

test "the two ends of the first window meet in the next" {
  plan = next([restored(:bold, 0, swaps: [(12, 23)])])  // These are 0° and 330°.
  expect plan.design == Design { grade: :gentle, first_hue: 288, lightness: 69 }
  expect plan.reason == :follow_up(0, 2)
}

test "a pale mistake is followed up by a dark window that holds its hues" {
  dark = Rose {
    ..restored(:faint, 0),
    design: Design { grade: :faint, first_hue: 0, lightness: 63 },
  }

  expect next([restored(:subtle, 0, swaps: [(1, 2)]), dark]).reason == :after_flawless
}

test "the larger cluster of mistakes comes first, and the other isn't forgotten" {
  var finished: List<Rose> = [restored(:bold, 0, swaps: [(1, 2), (7, 8), (31, 32)])]
  first = next(finished)
  expect first.design.hues()[0] == 168 and first.reason == :follow_up(0, 4)

  finished.push(restored(:gentle, 168))
  second = next(finished)
  expect second.design == Design { grade: :gentle, first_hue: 348, lightness: 72 }
  expect second.reason == :follow_up(0, 2)

  finished.push(restored(:gentle, 348))
  expect next(finished).reason == :after_flawless
}

test "flawless windows get finer, and move on to new hues" {
  expect next([restored(:bold, 0)]).design.grade == :gentle
  plan = next([restored(:bold, 0), restored(:gentle, 300)])
  expect plan.reason == :after_flawless and plan.design.grade == :subtle
  expect plan.design.hues().all(hue => 72 < hue < 300)
}

test "mistakes at the finest grade don't trap the player there" {
  plan = next([restored(:bold, 0), restored(:gentle, 0), restored(:hairline, 40, swaps: [(1, 2)])])
  expect plan.reason == :after_finest and plan.design.grade == :gentle
  expect plan.design.hues().all(hue => hue > 132)
}

test "a flawless player is shown every hue of every grade in the end" {
  var finished = List<Rose>()
  flawless = restored(:bold, 0).board
  for _ in 0..50 {
    finished.push(Rose { design: next(finished).design, board: flawless })
  }

  expect Grade.all.all(grade => grade.hues().all(hue => is_tried(finished, grade, hue)))
}

test "a tie goes to the arc around the first misplaced pane, or else to the lowest center" {
  // These only change rings, at 210° and at 30°.
  expect next([restored(:bold, 0, swaps: [(7, 19), (13, 25)])]).design.center_hue() == 204

  // These confuse 210° with 240°, and 30° with 60°.
  expect next([restored(:bold, 0, swaps: [(7, 8), (13, 14)])]).design.center_hue() == 48
}

test "no window of its grade takes in more mistakes" (swaps: List<(Pane, Pane)>, grade: Grade) {
  last = restored(grade, 300, swaps: swaps)
  mistakes = last.mistakes()
  if grade == :hairline or mistakes.is_empty() { return }

  plan = next([last])
  counts = rivals(plan.design).map(rival => taken_in(rival, last, mistakes).size)
  expect plan.design.grade == grade.finer() and plan.reason == :follow_up(0, counts.max() else 0)
}

// What follows judges each plan of a whole session. It has its own arithmetic, so that it shares no
// slip with the planner, and it accepts any of the designs that tie.
type Swaps = List<(Pane, Pane)> where it.size <= 4
type Windows = List<Swaps> where it.size <= 12

test "each window of a session is the best that could follow" (windows: Windows) {
  var finished = List<Rose>()

  // The flawless windows at the end reach the finest grade, and the mistakes that had to wait.
  for number in 0..windows.size + 8 {
    board = restored(:bold, 0, swaps: windows.get(number) else []).board
    finished.push(Rose { design: next(finished).design, board })
    expect_best_plan(finished)
  }
}

test "a swap of any two spokes, at any grade, gets the best follow-ups" {
  grade = each(Grade.bold, Grade.gentle, Grade.subtle, Grade.faint)
  loose: List<Pane> = [12, 1, 2, 3, 4, 5, 6, 7, 8, 9, 10, 23]  // There's one on each spoke.
  for at, first in loose {
    for second in loose[..at] {
      var finished: List<Rose> = [restored(grade, 360 - grade.hue_step, swaps: [(first, second)])]
      for _ in 0..3 {
        expect_best_plan(finished)
        finished.push(Rose { design: next(finished).design, board: restored(:bold, 0).board })
      }
    }
  }
}

test "play goes on at the finest grade once every hue of every grade has been tried" {
  var finished = List<Rose>()
  for _ in 0..45 {
    finished.push(Rose { design: next(finished).design, board: restored(:bold, 0).board })
    expect_best_plan(finished)
  }

  expect next(finished).reason == :after_finest and next(finished).design.grade == :hairline
}

fn expect_best_plan(finished: [Rose]) {
  plan = next(finished)

  // The latest window's mistakes come first, and then the oldest window's.
  turns = List.filled_by(finished.size, at => (at - 1).floor_mod(finished.size))
  if turns.first_where(at => not left_over(finished, at).is_empty()) is some(index) {
    judged = finished[index]
    expect plan.reason == :follow_up(index, taken_in(plan.design, judged, judged.mistakes()).size)
    expect_centered(plan.design, judged, left_over(finished, index))
  } else {
    expect plan.design.grade.hue_step == step_with_no_mistakes(finished)
    expect rivals(plan.design)
      .all(it => staleness(it, finished) >= staleness(plan.design, finished))
  }
}

fn expect_centered(design: Design, judged: Rose, waiting: [Mistake]) {
  expect rivals(design).all(it => misfit(it, judged, waiting) >= misfit(design, judged, waiting))

  reached = taken_in(design, judged, waiting)
  mean = reached.sum(it => it.shade.lightness) / reached.size
  step = design.grade.lightness_step
  expect design.lightness == min(max(mean, 59 + step), 79 - step)
}

// How many mistakes a design misses, and then how far the others are from its sixth spoke.
fn misfit(rival: Design, judged: Rose, waiting: [Mistake]) -> (Int, Int) {
  reached = taken_in(rival, judged, waiting)
  gaps = reached.map(it => degrees_along(rival, it.shade.hue) - 5 * rival.grade.hue_step)
  (waiting.size - reached.size, gaps.sum(gap => gap * gap))
}

// How many of a design's hues were tried at its grade, and then how often they were seen at any.
fn staleness(rival: Design, finished: [Rose]) -> (Int, Int) {
  step = rival.grade.hue_step
  hues = List.filled_by(12, spoke => rival.first_hue + spoke * step)
  seen = finished.sum(earlier => hues.count(hue => is_on_arc(earlier.design, hue)))
  (hues.count(hue => was_shown(finished, step, hue)), seen)
}

fn step_with_no_mistakes(finished: [Rose]) -> Int {
  if finer_step(finished[finished.size - 1]) is some(step) { return step }
  for step in [30, 12, 6, 4] {
    if List.filled_by(360 / step, at => at * step).any(hue => not was_shown(finished, step, hue)) {
      return step
    }
  }

  2
}

fn left_over(finished: [Rose], index: Int) -> List<Mistake> {
  step = finer_step(finished[index]) else return []
  finer = finished[index + 1..].filter(later => later.design.grade.hue_step == step)
  mistakes = finished[index].mistakes()
  followed = finer.flat_map(later => taken_in(later.design, finished[index], mistakes))
  mistakes.filter(it => not followed.has(it))
}

// The widest miss, in a window of each step, whose two hues have to be followed up together.
table widest_pair(step: Int) -> Int {
  30   => 120
  12   => 60
  6    => 42
  else => 20
}

fn taken_in(design: Design, judged: Rose, mistakes: [Mistake]) -> List<Mistake> {
  step = judged.design.grade.hue_step
  mistakes.filter(it => {
    along = (it.pane % 12 - it.socket % 12).abs() * step
    is_too_wide = min(along, 360 - along) > widest_pair(step)
    wanted = judged.design.first_hue + it.socket % 12 * step
    is_on_arc(design, it.shade.hue) and (is_too_wide or is_on_arc(design, wanted))
  })
}

fn finer_step(judged: Rose) -> Int? {
  [12, 6, 4, 2].first_where(step => step < judged.design.grade.hue_step)
}

fn rivals(design: Design) -> List<Design> {
  step = design.grade.hue_step
  List.filled_by(360 / step, at => Design { ..design, first_hue: at * step })
}

fn was_shown(roses: [Rose], step: Int, hue: Int) -> Bool {
  roses.any(it => it.design.grade.hue_step == step and is_on_arc(it.design, hue))
}

fn is_on_arc(design: Design, hue: Int) -> Bool {
  degrees_along(design, hue) <= 11 * design.grade.hue_step
}

fn degrees_along(design: Design, hue: Int) -> Int { (hue + 360 - design.first_hue) % 360 }

test "another try is as light as the pair's misplaced panes were when it was last made" {
  // The last time, 12° was in the place of 14° in the inner and the middle ring: 72, 72, 69 and 69.
  last = restored(:hairline, 10, swaps: [(1, 2), (13, 14), (30, 31)])
  finished = [restored(:hairline, 10, swaps: [(25, 26)]), last, restored(:bold, 0)]
  expect another_try(finished, Pair { first: 12, second: 14 })?.design
    == Design { grade: :hairline, first_hue: 4, lightness: 70 }
  expect another_try(finished, Pair { first: 14, second: 16 }) is none
}

test "a flawless try clears a swap of any two spokes, at any grade" {
  grade = each(Grade.bold, Grade.gentle, Grade.subtle, Grade.faint, Grade.hairline)
  loose: List<Pane> = [12, 1, 2, 3, 4, 5, 6, 7, 8, 9, 10, 23]
  for at, first in loose {
    for second in loose[..at] {
      judged = restored(grade, 360 - 3 * grade.hue_step, swaps: [(first, second)])
      pair = mixup.all_in([judged])[0].pair
      design = another_try([judged], pair)?.design else panic("the mix-up is open")
      step = [30, 12, 6, 4, 2].first_where(it => it <= pair.distance()) else panic("they differ")
      expect design.grade.hue_step == step and degrees_along(design, pair.first) / step == 4

      finished = [judged, Rose { design: design, board: restored(:bold, 0).board }]
      expect mixup.just_cleared(finished) == 1 and another_try(finished, pair) is none
    }
  }
}
