// Where each pane is: set in a socket of the frame, or lying in a slot of the crate.
import json { Json }
import random
import ./frame { Pane, Socket }

// The crate has a slot for every pane but the anchors.
pub const crate_size = 30

pub type Slot = Int where 0 <= it < crate_size
pub type Place = socket(Socket) | slot(Slot)

// `places` has one entry for each pane, so no pane can be lost or be in two places.
pub type Board { places: List<Place> } where places.size == frame.size
  // No two panes share a place.
  claim every a in 0..frame.size {
    every b in 0..frame.size { a == b or @places[a] != @places[b] }
  }
  // The anchors are always at home.
  claim every pane in 0..frame.size {
    if frame.is_anchor(pane) { @places[pane] == :socket(pane) }
  }

pub Board is Json

pub fn Board.solved() -> Board {
  claim every pane: Pane { result.place_of(pane) == :socket(pane) }

  Board { places: List.filled_by(frame.size, pane => Place.socket(pane)) }
}

// A frame that holds only its anchors, with the other panes shuffled in the crate.
pub fn Board.deal(seed: Int) -> Board {
  claim result.is_freshly_dealt()
  claim never panics

  var board = Board.solved()
  var loose = frame.sockets.filter(pane => not frame.is_anchor(pane))
  var rng = random.new(seed)
  rng.shuffle(edit loose)
  for slot, pane in loose {
    // The next slot is always empty, so no pane that has been dealt is sent back to the frame.
    invariant every other: Pane {
      if board.place_of(other) is :slot(at) { at < slot }
    }

    invariant every dealt in loose[..slot] { board.place_of(dealt) is :slot(_) }

    board.move(pane, :slot(slot))
  }

  board
}

pub spec fn Board.is_freshly_dealt(self) -> Bool {
  every pane: Pane { frame.is_anchor(pane) or @place_of(pane) is :slot(_) }
}

pub fn Board.place_of(self, pane: Pane) -> Place { @places[pane] }

pub fn Board.is_home(self, pane: Pane) -> Bool {
  claim result == (@pane_at(:socket(pane)) == pane)

  @place_of(pane) == :socket(pane)
}

pub fn Board.pane_at(self, place: Place) -> Pane? {
  claim every pane: Pane { (result == pane) == (@place_of(pane) == place) }

  @places.find(place)
}

pub fn Place.is_fixed(self) -> Bool { self is :socket(socket) and frame.is_anchor(socket) }

// Moves a pane, and trades places with any pane that's there. Anchors neither move nor give way.
pub fn Board.move(edit self, pane: Pane, to: Place) {
  claim @is_after_move(old self, pane, to)

  if frame.is_anchor(pane) or to.is_fixed() { return }
  if @pane_at(to) is some(other) { @places[other] = @places[pane] }
  @places[pane] = to
}

pub spec fn Board.is_after_move(self, earlier: Board, pane: Pane, to: Place) -> Bool {
  if frame.is_anchor(pane) or (to is :socket(socket) and frame.is_anchor(socket)) {
    return identical(self, earlier)
  }

  @place_of(pane) == to and every other: Pane {
    if other != pane {
      @place_of(other) == earlier.place_of(if earlier.place_of(other) == to { pane } else { other })
    }
  }
}

// Whether this takes a pane onto another of the same ring, and neither is an anchor.
pub spec fn Board.is_slide(self, pane: Pane, to: Place) -> Bool {
  @place_of(pane) is :socket(from)
    and to is :socket(onto)
    and from != onto
    and frame.ring(from) == frame.ring(onto)
    and not frame.is_anchor(from)
    and not frame.is_anchor(onto)
    and any other: Pane { @place_of(other) == to }
}

// Pushes a pane in at another's socket in its ring. Any other move is an ordinary one.
pub fn Board.slide_or_move(edit self, pane: Pane, to: Place) {
  claim if (old self).is_slide(pane, to) {
    @is_after_slide(old self, pane, to)
  } else {
    @is_after_move(old self, pane, to)
  }

  claim never panics

  if @place_of(pane) is :socket(from)
      and to is :socket(onto)
      and frame.ring(from) == frame.ring(onto)
      and @pane_at(to) is not none
      and not frame.is_anchor(from)
      and not frame.is_anchor(onto) {
    // The pane trades with each socket on its way, and so passes an anchor, which won't trade.
    step = if from < onto { 1 } else { -1 }
    var at = from
    while at != onto {
      invariant from <= at <= onto or onto <= at <= from
      invariant @place_of(pane) is :socket(reached)
        and reached == (if frame.is_anchor(at) { at - step } else { at })
        and @is_after_slide(old self, pane, :socket(reached))

      at += step
      @move(pane, :socket(at))
    }
  } else {
    @move(pane, to)
  }
}

pub spec fn Board.is_after_slide(self, earlier: Board, pane: Pane, to: Place) -> Bool {
  (:socket(from), :socket(onto)) = (earlier.place_of(pane), to) else return false
  @place_of(pane) == to and every other: Pane {
    if earlier.place_of(other) is :socket(was)
        and (from < was <= onto or onto <= was < from)
        and not frame.is_anchor(was) {
      @place_of(other) is :socket(now) and is_one_place_toward(from, was, now)
    } else {
      other == pane or @place_of(other) == earlier.place_of(other)
    }
  }
}

// An anchor's socket doesn't count as a place.
spec fn is_one_place_toward(goal: Socket, was: Socket, now: Socket) -> Bool {
  (goal <= now < was or was < now <= goal) and every passed: Socket {
    if now < passed < was or was < passed < now { frame.is_anchor(passed) }
  }
}

// A slide doesn't spoil the sorting that the player has already done.
pub proof fn a_slide_keeps_order(earlier: Board, later: Board, pane: Pane, to: Place) {
  require earlier.is_slide(pane, to) and later.is_after_slide(earlier, pane, to)

  // Of the other panes that can move, none overtakes another.
  claim every a: Pane {
    every b: Pane {
      if a != pane and b != pane and not frame.is_anchor(a) and not frame.is_anchor(b) {
        earlier.is_set_before(a, b) == later.is_set_before(a, b)
      }
    }
  }

  // No pane leaves the ring, and nothing changes in another ring or in the crate.
  claim every other: Pane {
    if are_in_one_ring(earlier.place_of(other), to) {
      are_in_one_ring(later.place_of(other), to)
    } else {
      later.place_of(other) == earlier.place_of(other)
    }
  }
}

spec fn Board.is_set_before(self, a: Pane, b: Pane) -> Bool {
  @place_of(a) is :socket(first) and @place_of(b) is :socket(second) and first < second
}

spec fn are_in_one_ring(a: Place, b: Place) -> Bool {
  a is :socket(first) and b is :socket(second) and first / 12 == second / 12
}

// The move from one of two places to the other, unless both are empty.
pub fn Board.move_between(self, first: Place, second: Place) -> (Pane, Place)? {
  claim (result is none) == (@pane_at(first) is none and @pane_at(second) is none)
  claim if result is some((pane, to)) {
    (@place_of(pane), to) == (first, second) or (@place_of(pane), to) == (second, first)
  }

  // A slide depends on which of two panes is the one that's moved.
  claim if @pane_at(first) is some(pane) { result == (pane, second) }

  if @pane_at(first) is some(pane) { (pane, second) } else { (try @pane_at(second), first) }
}

pub fn Board.loose_count(self) -> Int { @places.count(place => place is :slot(_)) }

pub fn Board.has_only_anchors(self) -> Bool {
  claim result == @is_freshly_dealt()

  frame.sockets.all(pane => frame.is_anchor(pane) or @place_of(pane) is :slot(_))
}

pub fn Board.is_full(self) -> Bool {
  claim result == every pane: Pane { @place_of(pane) is :socket(_) }

  @places.all(place => place is :socket(_))
}
