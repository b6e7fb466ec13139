// Windows for the tests of the rules.
import ./board { Board }
import ./design { Design, Grade }
import ./frame { Pane }
import ./glass { Hue }
import ./rose { Rose }

// A full window in which every pane is at home, except that each of these pairs is swapped.
pub fn restored(grade: Grade, first_hue: Hue, swaps: [(Pane, Pane)] = []) -> Rose {
  var board = Board.solved()
  for (a, b) in swaps { board.move(a, board.place_of(b)) }

  Rose { design: Design { grade, first_hue, lightness: 69 }, board }
}
