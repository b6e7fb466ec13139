import ./fixtures { restored }
import ./planner { next }

test "flawless windows get finer, and move on to new hues" {
  expect next([restored(:bold, 0)]).design.grade == :gentle
  plan = next([restored(:bold, 0), restored(:gentle, 300)])
  expect plan.reason == :after_flawless and plan.design.grade == :subtle
  expect plan.design.hues().all(hue => 72 < hue < 300)
}

test "mistakes at the finest grade don't trap the player there" {
  plan = next([restored(:bold, 0), restored(:gentle, 0), restored(:hairline, 40, swaps: [(1, 2)])])
  expect plan.reason == :after_finest and plan.design.grade == :gentle
  expect plan.design.hues().all(hue => hue > 132)
}

test "a flawless player is shown every hue of every grade in the end" {
  var finished = List<Rose>()
  flawless = restored(:bold, 0).board
  for _ in 0..50 {
    finished.push(Rose { design: next(finished).design, board: flawless })
  }

  expect Grade.all.all(grade => grade.hues().all(hue => is_tried(finished, grade, hue)))
}
