fn crate(board: Board) -> List<Pane?> {
  List.filled_by(crate_size, slot => board.pane_at(:slot(slot)))
}

test "a deal fills the crate, and leaves only the anchors in the frame" (seed: Int) {
  board = Board.deal(seed)
  expect board.loose_count() == 30 and not board.is_full()
  expect not crate(board).has(none)
  expect frame.sockets.filter_map(at => board.pane_at(:socket(at))) == [0, 11, 15, 20, 24, 35]
}

test "a pane's slot says nothing about its home" {
  slots = List.filled_by(300, seed => Board.deal(seed).place_of(1))
  expect Set.of(slots).size == crate_size
}

test "a pane that's put on another trades places with it" {
  var board = Board.deal(1)
  slot = board.place_of(2)
  board.move(1, :socket(5))
  board.move(2, :socket(5))
  expect board.pane_at(:socket(5)) == 2 and board.pane_at(slot) == 1
  expect board.loose_count() == 29
}

test "an anchor can't be taken out or covered" {
  var board = Board.deal(1)
  board.move(0, :socket(5))
  board.move(5, :socket(0))
  expect board == Board.deal(1)
}

test "a slide steps over the anchors of the middle ring" {
  (pane, onto, expected) = each(
    (13, 17, "B1 B3 B5 B4 B6 B2 B7 B8 B9 B10 B11 B12"),
    (14, 16, "B1 B2 B5 B4 B3 B6 B7 B8 B9 B10 B11 B12"),
    (12, 23, "B2 B3 B5 B4 B6 B7 B8 B10 B9 B11 B12 B1"),
    (23, 12, "B12 B1 B2 B4 B3 B5 B6 B7 B9 B8 B10 B11"),
  )

  var board = Board.solved()
  board.slide_or_move(pane, :socket(onto))
  ring = frame.sockets[12..24].filter_map(at => board.pane_at(:socket(at)))
  expect ring.map(frame.label).join(" ") == expected
}

// A plain model, which lists what the 36 sockets and then the 30 slots hold. It leaves the anchors
// out of the list, takes the pane out, and inserts it at its new place.
const riveted = [0, 11, 15, 20, 24, 35]

fn contents(board: Board) -> List<Pane?> {
  frame.sockets.map(at => board.pane_at(:socket(at))) + crate(board)
}

fn slid(take held: List<Pane?>, from: Int, to: Int) -> List<Pane?> {
  if riveted.has(from) or riveted.has(to) { return held }
  if from >= 36 or to >= 36 or from / 12 != to / 12 or held[to] is none {
    held.swap(from, to)
    return held
  }

  free = List.filled_by(36, at => at).filter(at => not riveted.has(at))
  var row = free.map(at => held[at])
  moved = row.remove(free.count(at => at < from))
  row.insert(free.count(at => at < to), moved)
  for index, at in free { held[at] = row[index] }

  held
}

test "every move of every pane, with sliding on, agrees with a plain list" {
  loose = each(0, 4, 15)
  var rng = random.new(loose), start = Board.solved()
  for _ in 0..60 { start.move(rng.below(36), :socket(rng.below(36))) }
  for slot in 0..loose { start.move(rng.below(36), :slot(slot)) }

  held = contents(start)
  for from in 0..66 {
    pane = held[from] else continue
    for to in 0..66 {
      var board = copy start
      board.slide_or_move(pane, if to < 36 { :socket(to) } else { :slot(to - 36) })
      expect contents(board) == slid(held, from, to)
    }
  }
}
