// Windows for the tests of the rules.
import ./board { Board }
import ./design { Design, Grade }
import ./frame { Pane }
import ./glass { Hue }
import ./rose { Rose }

// A full window in which every pane is at home, except that each of these pairs is swapped.
pub fn restored(grade: Grade, first_hue: Hue, swaps: [(Pane, Pane)] = []) -> Rose {
  var board = Board.solved()
  for (a, b) in swaps { board.move(a, board.place_of(b)) }

  Rose { design: Design { grade, first_hue, lightness: 69 }, board }
}

// One pane on each spoke that isn't an anchor.
pub const loose_by_spoke: List<Pane> = [12, 1, 2, 3, 4, 5, 6, 7, 8, 9, 10, 23]

// The arc begins `turn` steps round from 0°, so that the windows overlap and some wrap round.
pub data Played { grade: Grade, turn: Int, swaps: List<(Pane, Pane)> }
  where -12 <= turn <= 12 and swaps.size <= 3

pub type Windows = List<Played> where it.size <= 6

pub fn Played.window(self) -> Rose {
  restored(@grade, (@turn * @grade.hue_step).floor_mod(360), swaps: @swaps)
}

// A plain model of the mix-ups, with its own arithmetic. It takes the windows one at a time, and
// counts them from 1. Each pair of hues has the lower one first.
pub data Story { made: Int, cleared: Int? }

pub fn stories(finished: [Rose]) -> Map<(Int, Int), Story> {
  var told = Map<(Int, Int), Story>()
  for index, judged in finished {
    for hues in told.keys() {
      if told[hues].cleared is none and separates(judged, hues.0, hues.1) {
        told[hues].cleared = index + 1
      }
    }

    for (own, wanted) in hues_set(judged) {
      if own != wanted {
        told[(min(own, wanted), max(own, wanted))] = Story { made: index + 1, cleared: none }
      }
    }
  }

  told
}

// For each socket, the hue that was set in it and the hue that belongs there.
pub fn hues_set(judged: Rose) -> List<(Int, Int)> {
  (first, step) = (judged.design.first_hue, judged.design.grade.hue_step)
  List.filled_by(36, socket => {
    pane = judged.board.pane_at(:socket(socket)) else panic("the window is full")
    ((first + pane % 12 * step) % 360, (first + socket % 12 * step) % 360)
  })
}

pub fn apart(a: Int, b: Int) -> Int { min((a + 360 - b) % 360, (b + 360 - a) % 360) }

// How far clockwise a hue is from a design's first spoke.
pub fn degrees_along(design: Design, hue: Int) -> Int { (hue + 360 - design.first_hue) % 360 }

fn separates(judged: Rose, a: Int, b: Int) -> Bool {
  step = judged.design.grade.hue_step
  arc = List.filled_by(11 * step + 1, along => (judged.design.first_hue + along) % 360)
  near = hues_set(judged).filter(((own, _)) => apart(own, a) < step or apart(own, b) < step)
  arc.has(a) and arc.has(b) and step <= apart(a, b) and near.all(((own, wanted)) => own == wanted)
}
