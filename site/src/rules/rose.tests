import ./fixtures { restored }

expect restored(:bold, 0).mistakes().is_empty()

test "both panes of a swapped pair are mistakes" {
  (pale, dark) = (Shade { hue: 144, lightness: 76 }, Shade { hue: 156, lightness: 62 })
  expect restored(:gentle, 120, swaps: [(2, 27)]).mistakes() == [
    Mistake { pane: 2, socket: 27, shade: pale, wanted: dark },
    Mistake { pane: 27, socket: 2, shade: dark, wanted: pale },
  ]
}

test "a pane that's still in the crate is no mistake" {
  expect Rose { design: design.opening, board: Board.deal(0) }.mistakes().is_empty()
}

test "a swap is one swatch pair, and three panes that went round in a circle are three" {
  judged = restored(:bold, 0, swaps: [(1, 2), (1, 26), (33, 34)])
  expect judged.mistakes().map(it => it.pane) == [1, 2, 26, 33, 34]
  expect judged.swatch_pairs().map(it => (it.pane, it.socket))
    == [(1, 26), (2, 1), (26, 2), (33, 34)]
}
