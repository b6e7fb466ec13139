import ./fixtures { restored }
import ./frame { Pane }

expect next([]) == Plan { design: design.opening, reason: :opening }

test "the next window is centered on the swapped panes, in hue and in lightness" {
  // These are 180° and 192°, in the outer ring, whose lightness is 62.
  plan = next([restored(:gentle, 120, swaps: [(29, 30)])])
  expect plan.design == Design { grade: :subtle, first_hue: 156, lightness: 64 }
  expect plan.reason == :follow_up(0, 2)
}

test "mistakes on both sides of 0° are neighbors" {
  plan = next([restored(:gentle, 300, swaps: [(16, 18)])])  // These are 348° and 12°.
  expect plan.design == Design { grade: :subtle, first_hue: 330, lightness: 69 }
}

test "the larger cluster of mistakes comes first, and the other isn't forgotten" {
  var finished: List<Rose> = [restored(:bold, 0, swaps: [(1, 2), (7, 8), (31, 32)])]
  first = next(finished)
  expect first.design.hues()[0] == 168 and first.reason == :follow_up(0, 4)

  finished.push(restored(:gentle, 168))
  second = next(finished)
  expect second.design == Design { grade: :gentle, first_hue: 348, lightness: 72 }
  expect second.reason == :follow_up(0, 2)

  finished.push(restored(:gentle, 348))
  expect next(finished).reason == :after_flawless
}

test "flawless windows get finer, and move on to new hues" {
  expect next([restored(:bold, 0)]).design.grade == :gentle
  plan = next([restored(:bold, 0), restored(:gentle, 300)])
  expect plan.reason == :after_flawless and plan.design.grade == :subtle
  expect plan.design.hues().all(hue => 72 < hue < 300)
}

test "mistakes at the finest grade don't trap the player there" {
  plan = next([restored(:bold, 0), restored(:gentle, 0), restored(:hairline, 40, swaps: [(1, 2)])])
  expect plan.reason == :after_finest and plan.design.grade == :gentle
  expect plan.design.hues().all(hue => hue > 132)
}

test "a flawless player is shown every hue of every grade in the end" {
  var finished = List<Rose>()
  flawless = restored(:bold, 0).board
  for _ in 0..50 {
    finished.push(Rose { design: next(finished).design, board: flawless })
  }

  expect Grade.all.all(grade => grade.hues().all(hue => is_tried(finished, grade, hue)))
}

test "no window of the same grade spans more mistakes" (swaps: List<(Pane, Pane)>, grade: Grade) {
  finer = grade.finer() else return
  last = restored(grade, 300, swaps: swaps)
  hues = last.mistakes().map(mistake => mistake.shade.hue)
  if hues.is_empty() { return }

  counts = finer.hues().map(first => {
    hues.count(hue => (hue + 360 - first) % 360 <= 11 * finer.hue_step)
  })

  expect next([last]).reason == :follow_up(0, counts.max() else 0)
}
