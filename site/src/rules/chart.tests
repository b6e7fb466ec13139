import ./fixtures { restored }

test "nothing is said before anything is tried" {
  expect mark([], :bold, 0) is none and hardest_families([]).is_empty()
  expect widest_open_mixup([]) is none and finest_in_order([]) is none
}

test "a swap along a spoke is about lightness, and one round a ring is about hue" {
  trials = trials_in([restored(:bold, 0, swaps: [(1, 13), (6, 7)])])
  expect trials.size == 30
  expect mark(trials, :bold, 0) == :home and mark(trials, :bold, 30) == :wrong_lightness
  expect mark(trials, :bold, 180) == :open_mixup and mark(trials, :gentle, 180) is none
  expect hardest_families(trials) == [:jade, :teal]
}

test "a mix-up of lightness doesn't hide one of hue" {
  expect mark(trials_in([restored(:bold, 0, swaps: [(1, 2), (13, 25)])]), :bold, 30) == :open_mixup
}

test "a later success clears a mix-up's mark, but doesn't erase it" {
  trials = trials_in([restored(:subtle, 0, swaps: [(1, 2)]), restored(:subtle, 0)])
  expect mark(trials, :subtle, 6) == :cleared_mixup
}

test "a cleared mix-up hides neither one of lightness nor one that's open" {
  (swap, worst) = each(((13, 25), Outcome.wrong_lightness), ((12, 13), Outcome.open_mixup))
  trials = trials_in([
    restored(:bold, 0, swaps: [(1, 2)]),
    restored(:bold, 0),
    restored(:bold, 0, swaps: [swap]),
  ])

  expect mark(trials, :bold, 30) == worst and mark(trials, :bold, 60) == :cleared_mixup
}

test "a mix-up that's made again is open for its earlier panes too" {
  again = restored(:subtle, 144, swaps: [(1, 6)])  // These are 150° and 180°.
  trials = trials_in([restored(:bold, 0, swaps: [(5, 6)]), restored(:bold, 0), again])
  expect mark(trials, :bold, 150) == :open_mixup
}

test "a cleared mix-up isn't named beside an open one that's as wide" {
  trials = trials_in([restored(:bold, 0, swaps: [(5, 6), (9, 10)]), restored(:gentle, 108)])
  expect hardest_families(trials) == [:blue, :violet]
}

test "clearing a mix-up earns no credit for the steps of the window that made it" {
  trials = trials_in([restored(:hairline, 0, swaps: [(1, 7)]), restored(:gentle, 0)])
  expect widest_open_mixup(trials) is none and finest_in_order(of_family(trials, :rose)) == :gentle
  expect finest_in_order(of_family(trials, :coral)) == :hairline
}

test "a flawless fine window doesn't outweigh an open mix-up in a coarser one" {
  // The last arc misses 6°, so it doesn't tell that from 12°.
  trials =
    trials_in([restored(:gentle, 0), restored(:subtle, 0, swaps: [(1, 2)]), restored(:faint, 8)])
  (rose, coral) = (of_family(trials, :rose), of_family(trials, :coral))
  expect finest_in_order(rose) == :gentle and widest_open_mixup(rose) == 6
  expect finest_in_order(coral) == :faint and widest_open_mixup(coral) is none
}

test "only the families of the widest mix-ups are named, once each and in the wheel's order" {
  fine = restored(:faint, 120, swaps: [(1, 2)])
  wide = restored(:gentle, 300, swaps: [(3, 4), (5, 6)])  // These are 336°, 348°, 0° and 12°.
  expect hardest_families(trials_in([fine, wide, wide])) == [:rose, :orchid]
}

test "a mix-up of lightness alone costs no credit for hue" {
  trials = trials_in([restored(:hairline, 0, swaps: [(1, 25)]), restored(:bold, 0)])
  expect finest_in_order(trials) == :hairline and hardest_families(trials).is_empty()
}
