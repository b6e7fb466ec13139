// A rose window on the restorer's bench, and the mistakes that sunlight finds in it.
import colors { Color }
import ./board { Board, Place }
import ./design { Design }
import ./frame { Pane, Socket }
import ./glass { Shade }

part one_home

pub data Rose { design: Design, board: Board }

pub fn Rose.as_made(self) -> Rose {
  claim result.design == @design and every pane: Pane { result.board.is_home(pane) }

  Rose { ..self, board: Board.solved() }
}

// The color of the pane that's in this place, if there is one.
pub fn Rose.color_at(self, place: Place) -> Color? {
  claim (result is none) == every pane: Pane { @board.place_of(pane) != place }
  claim every pane: Pane {
    if @board.place_of(pane) == place { result == @design.shade(pane).color() }
  }

  @design.shade(try @board.pane_at(place)).color()
}

// A pane of this shade that was set in another pane's socket, where the `wanted` shade belongs.
pub data Mistake { key pane: Pane, socket: Socket, shade: Shade, wanted: Shade }
  where pane != socket

// How light these misplaced panes are on average.
pub fn mean_lightness(mistakes: [Mistake]) -> Int {
  proved require not mistakes.is_empty()

  mistakes.sum(mistake => mistake.shade.lightness) / mistakes.size
}

pub fn Rose.mistakes(self) -> List<Mistake> {
  // No pane is blamed that's at home, and none is let off that isn't.
  claim every mistake in result {
    @board.place_of(mistake.pane) == :socket(mistake.socket)
      and mistake.shade == @design.shade(mistake.pane)
      and mistake.wanted == @design.shade(mistake.socket)
  }

  claim every pane: Pane {
    if @board.place_of(pane) is :socket(socket) and socket != pane {
      any mistake in result { mistake.pane == pane }
    }
  }

  // No pane is listed twice, so the size is the number of misplaced panes.
  claim every later in 0..result.size {
    every earlier in 0..later { result[earlier].pane < result[later].pane }
  }

  claim result.size == range_list(0, frame.size).count(pane => @is_misplaced(pane))

  var found = List<Mistake>()
  for pane in 0..frame.size {
    if @board.place_of(pane) is :socket(socket) and socket != pane {
      (shade, wanted) = (@design.shade(pane), @design.shade(socket))
      found.push(Mistake { pane, socket, shade, wanted })
    }
  }

  found
}

pub spec fn Rose.is_misplaced(self, pane: Pane) -> Bool {
  @board.place_of(pane) is :socket(socket) and socket != pane
}

pub fn Rose.is_swap(self, mistake: Mistake) -> Bool {
  claim result == (@board.pane_at(:socket(mistake.pane)) == mistake.socket)

  @board.place_of(mistake.socket) == :socket(mistake.pane)
}

// The mistakes, with just one for each pair of panes that took each other's places.
pub fn Rose.swatch_pairs(self) -> List<Mistake> {
  claim every shown in result { @mistakes().has(shown) }
  claim every mistake in @mistakes() {
    any shown in result { are_of_same_panes(shown, mistake) }
  }

  claim every later in 0..result.size {
    every earlier in 0..later { not are_of_same_panes(result[earlier], result[later]) }
  }

  @mistakes().filter(mistake => mistake.pane < mistake.socket or not @is_swap(mistake))
}

spec fn are_of_same_panes(a: Mistake, b: Mistake) -> Bool {
  (a.pane, a.socket) == (b.pane, b.socket) or (a.pane, a.socket) == (b.socket, b.pane)
}
