import ./fixtures { restored }
import ./planner { next }

test "the next window is centered on the swapped panes, in hue and in lightness" {
  // These are 180° and 192°, in the outer ring, whose lightness is 62.
  plan = next([restored(:gentle, 120, swaps: [(29, 30)])])
  expect plan.design == Design { grade: :subtle, first_hue: 156, lightness: 64 }
  expect plan.reason == :follow_up(0, 2)
}

test "mistakes on both sides of 0° are neighbors" {
  plan = next([restored(:gentle, 300, swaps: [(16, 18)])])  // These are 348° and 12°.
  expect plan.design == Design { grade: :subtle, first_hue: 330, lightness: 69 }
}

test "the two ends of the first window meet in the next" {
  plan = next([restored(:bold, 0, swaps: [(12, 23)])])  // These are 0° and 330°.
  expect plan.design == Design { grade: :gentle, first_hue: 288, lightness: 69 }
  expect plan.reason == :follow_up(0, 2)
}

test "a pale mistake is followed up by a dark window that holds its hues" {
  dark = Rose {
    ..restored(:faint, 0),
    design: Design { grade: :faint, first_hue: 0, lightness: 63 },
  }

  expect next([restored(:subtle, 0, swaps: [(1, 2)]), dark]).reason == :after_flawless
}

test "the larger cluster of mistakes comes first, and the other isn't forgotten" {
  var finished: List<Rose> = [restored(:bold, 0, swaps: [(1, 2), (7, 8), (31, 32)])]
  first = next(finished)
  expect first.design.hues()[0] == 168 and first.reason == :follow_up(0, 4)

  finished.push(restored(:gentle, 168))
  second = next(finished)
  expect second.design == Design { grade: :gentle, first_hue: 348, lightness: 72 }
  expect second.reason == :follow_up(0, 2)

  finished.push(restored(:gentle, 348))
  expect next(finished).reason == :after_flawless
}

test "a tie goes to the arc around the first misplaced pane, or else to the lowest center" {
  // These only change rings, at 210° and at 30°.
  expect next([restored(:bold, 0, swaps: [(7, 19), (13, 25)])]).design.center_hue() == 204

  // These confuse 210° with 240°, and 30° with 60°.
  expect next([restored(:bold, 0, swaps: [(7, 8), (13, 14)])]).design.center_hue() == 48
}
