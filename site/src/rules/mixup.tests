import ./fixtures { Story, Windows, apart, restored, stories }

expect all_in([]).is_empty() and just_cleared([]) == 0
expect Pair.between(0, 330) == Pair { first: 330, second: 0 }
expect Pair.between(210, 30) == Pair { first: 30, second: 210 }

// This confuses 150° with 180°.
fn slip() -> Rose { restored(:bold, 0, swaps: [(5, 6)]) }

fn fate(later: [Rose]) -> (Int, Int?) {
  row = all_in([slip()] + later).first_where(it => it.pair == Pair { first: 150, second: 180 })
  (row?.made_in else panic("it's listed"), row?.cleared_in.map(index => Int(index)))
}

test "a pair is one mix-up in either order, whatever the window or the lightness" {
  rows = all_in([restored(:bold, 0, swaps: [(5, 30)]), restored(:subtle, 144, swaps: [(18, 13)])])
  expect rows == [Mixup { pair: Pair { first: 150, second: 180 }, made_in: 1, cleared_in: none }]
  expect all_in([restored(:bold, 0, swaps: [(5, 17)])]).is_empty()
}

test "a window clears a mix-up only if its arc holds both hues" {
  (first_hue, is_cleared) = each((36, false), (48, true), (144, true), (156, false))
  expect fate([restored(:gentle, first_hue)]).1 == if is_cleared { some(1) } else { none }
}

test "steps that are wider than a mix-up don't clear it" {
  fine = restored(:gentle, 108, swaps: [(3, 4)])
  expect just_cleared([fine, restored(:bold, 0)]) == 0
  expect just_cleared([fine, restored(:gentle, 108)]) == 1
}

test "only a pane less than a step from either hue, in another spoke, keeps a mix-up open" {
  // The spokes are 108°, 120°, 132°, 144°, 156°, 168°, 180°, 192° and so on.
  (swap, is_cleared) = each(
    ((1, 2), true),
    ((2, 3), false),
    ((4, 5), false),
    ((5, 7), true),
    ((6, 7), false),
    ((4, 16), true),
  )

  expect fate([restored(:gentle, 108, swaps: [swap])]).1 == if is_cleared { some(1) } else { none }
}

test "an earlier success clears nothing, and only the same mistake reopens a mix-up" {
  expect all_in([restored(:bold, 0), slip()])[0].is_open()
  (flawless, nearby) = (restored(:bold, 0), restored(:bold, 0, swaps: [(4, 5), (6, 7)]))
  expect fate([flawless, nearby, flawless]) == (0, some(1))
  expect fate([flawless, slip()]) == (2, none)
  expect fate([flawless, slip(), nearby, flawless]) == (2, some(4))
  expect just_cleared([slip(), flawless, flawless]) == 0
}

test "the list agrees with a plain model" (windows: Windows) {
  finished = windows.map(it => it.window())
  expected = stories(finished).map(((low, high), story) => {
    (first, second) = if high - low <= 180 { (low, high) } else { (high, low) }
    (story.cleared is not none, -apart(low, high), -story.made, first, second, story.cleared else 0)
  })

  listed = all_in(finished).map(row => {
    (first, second) = (Int(row.pair.first), Int(row.pair.second))
    cleared = row.cleared_in.map(index => index + 1) else 0
    (not row.is_open(), -row.pair.distance(), -row.made_in - 1, first, second, cleared)
  })

  expect listed == expected.sorted()
  expect just_cleared(finished) == stories(finished).count((_, it) => it.cleared == finished.size)
}
