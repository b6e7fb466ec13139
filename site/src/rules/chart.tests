import ./fixtures { restored }

test "nothing is said before anything is tried" {
  expect mark([], :bold, 0) is none and hardest_families([]).is_empty()
  expect widest_mixup([]) is none and finest_in_order([]) is none
}

test "a swap along a spoke is about lightness, and one round a ring is about hue" {
  trials = trials_in([restored(:bold, 0, swaps: [(1, 13), (6, 7)])])
  expect trials.size == 30
  expect mark(trials, :bold, 0) == :home and mark(trials, :bold, 30) == :wrong_lightness
  expect mark(trials, :bold, 180) == :wrong_hue and mark(trials, :gentle, 180) is none
  expect hardest_families(trials) == [:jade, :teal]
}

test "a mix-up of lightness doesn't hide one of hue" {
  expect mark(trials_in([restored(:bold, 0, swaps: [(1, 2), (13, 25)])]), :bold, 30) == :wrong_hue
}

test "a later success doesn't erase a mix-up" {
  trials = trials_in([restored(:subtle, 0, swaps: [(1, 2)]), restored(:subtle, 0)])
  expect mark(trials, :subtle, 6) == :wrong_hue
}

test "a flawless fine window doesn't outweigh a mix-up in a coarser one" {
  trials =
    trials_in([restored(:gentle, 0), restored(:subtle, 0, swaps: [(1, 2)]), restored(:faint, 0)])
  (rose, coral) = (of_family(trials, :rose), of_family(trials, :coral))
  expect finest_in_order(rose) == :gentle and widest_mixup(rose) == 6
  expect finest_in_order(coral) == :faint and widest_mixup(coral) is none
}

test "only the families of the widest mix-ups are named, once each and in the wheel's order" {
  fine = restored(:faint, 120, swaps: [(1, 2)])
  wide = restored(:gentle, 300, swaps: [(3, 4), (5, 6)])  // These are 336°, 348°, 0° and 12°.
  expect hardest_families(trials_in([fine, wide, wide])) == [:rose, :orchid]
}

test "a mix-up of lightness alone costs no credit for hue" {
  trials = trials_in([restored(:hairline, 0, swaps: [(1, 25)]), restored(:bold, 0)])
  expect finest_in_order(trials) == :hairline and hardest_families(trials).is_empty()
}
