fn crate(board: Board) -> List<Pane?> {
  List.filled_by(crate_size, slot => board.pane_at(:slot(slot)))
}

test "a deal fills the crate, and leaves only the anchors in the frame" (seed: Int) {
  board = Board.deal(seed)
  expect board.loose_count() == 30 and not board.is_full()
  expect not crate(board).has(none)
  expect frame.sockets.filter_map(at => board.pane_at(:socket(at))) == [0, 11, 15, 20, 24, 35]
}

test "a pane's slot says nothing about its home" {
  slots = List.filled_by(300, seed => Board.deal(seed).place_of(1))
  expect Set.of(slots).size == crate_size
}

test "a pane that's put on another trades places with it" {
  var board = Board.deal(1)
  slot = board.place_of(2)
  board.move(1, :socket(5))
  board.move(2, :socket(5))
  expect board.pane_at(:socket(5)) == 2 and board.pane_at(slot) == 1
  expect board.loose_count() == 29
}

test "an anchor can't be taken out or covered" {
  var board = Board.deal(1)
  board.move(0, :socket(5))
  board.move(5, :socket(0))
  expect board == Board.deal(1)
}
