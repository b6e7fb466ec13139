import ./fixtures { degrees_along, loose_by_spoke, restored }

test "another try is as light as the pair's misplaced panes were when it was last made" {
  // The last time, 12° was in the place of 14° in the inner and the middle ring: 72, 72, 69 and 69.
  last = restored(:hairline, 10, swaps: [(1, 2), (13, 14), (30, 31)])
  finished = [restored(:hairline, 10, swaps: [(25, 26)]), last, restored(:bold, 0)]
  expect plan_for(finished, Pair { first: 12, second: 14 })?.design
    == Design { grade: :hairline, first_hue: 4, lightness: 70 }
  expect plan_for(finished, Pair { first: 14, second: 16 }) is none
}

test "a flawless try clears a swap of any two spokes, at any grade" {
  grade = each(Grade.bold, Grade.gentle, Grade.subtle, Grade.faint, Grade.hairline)
  for at, first in loose_by_spoke {
    for second in loose_by_spoke[..at] {
      judged = restored(grade, 360 - 3 * grade.hue_step, swaps: [(first, second)])
      pair = mixup.all_in([judged])[0].pair
      design = plan_for([judged], pair)?.design else panic("the mix-up is open")
      step = [30, 12, 6, 4, 2].first_where(it => it <= pair.distance()) else panic("they differ")
      expect design.grade.hue_step == step and degrees_along(design, pair.first) / step == 4

      finished = [judged, Rose { design: design, board: restored(:bold, 0).board }]
      expect mixup.just_cleared(finished) == 1 and plan_for(finished, pair) is none
    }
  }
}
