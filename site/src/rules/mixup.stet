// The pairs of hues that the player has confused, and whether they have since told them apart.
import ./frame { Pane }
import ./glass { Hue }
import ./rose { Mistake, Rose }

// Two different hues, clockwise the short way round. Of two opposites, the lower comes first.
pub data Pair { first: Hue, second: Hue }
  where (first < second and second - first <= 180) or first - second > 180

pub fn Pair.between(a: Hue, b: Hue) -> Pair? {
  claim (result is none) == (a == b)
  claim every pair: Pair { (result == pair) == pair.joins(a, b) }

  (low, high) = (min(a, b), max(a, b))
  if low == high { return none }
  if high - low <= 180 {
    Pair { first: low, second: high }
  } else {
    Pair { first: high, second: low }
  }
}

pub spec fn Pair.joins(self, a: Hue, b: Hue) -> Bool {
  (@first == a and @second == b) or (@first == b and @second == a)
}

pub fn Pair.distance(self) -> Int { glass.degrees_apart(@first, @second) }

// A pane that's only in the wrong ring confuses no hues.
pub fn confused_by(mistake: Mistake) -> Pair? {
  Pair.between(mistake.shade.hue, mistake.wanted.hue)
}

// These are indexes of finished windows: the last that made it, and the first since then to tell it
// apart.
pub data Mixup { key pair: Pair, made_in: Size, cleared_in: Size? }

pub fn Mixup.is_open(self) -> Bool { @cleared_in is none }

pub spec fn makes(judged: Rose, pair: Pair) -> Bool {
  any pane: Pane {
    judged.board.place_of(pane) is :socket(socket)
      and pair.joins(judged.design.shade(pane).hue, judged.design.shade(socket).hue)
  }
}

// The code goes by spokes. This goes by the hue that belongs where a pane sat.
pub spec fn tells_apart(judged: Rose, pair: Pair) -> Bool {
  step = judged.design.grade.hue_step
  judged.design.spans(pair.first)
    and judged.design.spans(pair.second)
    and step <= glass.degrees_apart(pair.first, pair.second)
    and every pane: Pane {
      hue = judged.design.shade(pane).hue
      if glass.degrees_apart(hue, pair.first) < step
          or glass.degrees_apart(hue, pair.second) < step {
        judged.board.place_of(pane) is :socket(socket) and judged.design.shade(socket).hue == hue
      }
    }
}

// Nothing is cleared by a window that repeats it, or by anchors that the player never had to set.
pub proof fn clearing_takes_evidence(judged: Rose, pair: Pair, hue: Hue) {
  require tells_apart(judged, pair) and (hue == pair.first or hue == pair.second)
  claim not makes(judged, pair)
  claim any pane: Pane {
    not frame.is_anchor(pane)
      and glass.degrees_apart(judged.design.shade(pane).hue, hue) < pair.distance()
      and is_in_own_spoke(judged, pane)
  }

  // Every spoke has a loose pane, and this one is on the last spoke that the hue has reached.
  spoke = (hue - judged.design.first_hue).floor_mod(360) / judged.design.grade.hue_step
  loose = if frame.is_anchor(spoke) { spoke + frame.spokes } else { spoke }
  prove glass.degrees_apart(judged.design.shade(loose).hue, hue) < judged.design.grade.hue_step
  prove not frame.is_anchor(loose) and is_in_own_spoke(judged, loose)
}

// Some window made this mix-up, and none after it has told the two hues apart.
pub spec fn is_still_open(finished: [Rose], pair: Pair) -> Bool {
  any made in 0..finished.size {
    makes(finished[made], pair)
      and every later in made + 1..finished.size { not tells_apart(finished[later], pair) }
  }
}

// Every mix-up so far, in the order that the map lists them.
pub fn all_in(finished: [Rose]) -> List<Mixup> {
  // Each pair that was confused is listed once, and no other is.
  claim every pair: Pair {
    result.any(it => it.pair == pair) == any judged in finished { makes(judged, pair) }
  }

  claim every later in 0..result.size {
    every earlier in 0..later { result[earlier].pair != result[later].pair }
  }

  claim every row in result { is_last_made(finished, row.pair, row.made_in) }

  // Only a later window that tells it apart clears a mix-up, and the first such window does.
  claim every row in result { is_first_to_clear(finished, row) }
  claim every row in result { row.is_open() == is_still_open(finished, row.pair) }

  claim every at in 1..result.size { not comes_before(result[at], result[at - 1]) }

  var rows = last_made(finished).map((pair, made_in) => since(finished, pair, made_in))
  rows.sort_by(row => (not row.is_open(), -row.pair.distance(), -row.made_in, row.pair.first))
  rows
}

spec fn is_last_made(finished: [Rose], pair: Pair, index: Int) -> Bool {
  0 <= index < finished.size
    and makes(finished[index], pair)
    and every later in index + 1..finished.size { not makes(finished[later], pair) }
}

spec fn is_first_to_clear(finished: [Rose], row: Mixup) -> Bool {
  end = row.cleared_in else finished.size
  row.made_in < end <= finished.size
    and (row.cleared_in is none or (end < finished.size and tells_apart(finished[end], row.pair)))
    and every between in row.made_in + 1..end { not tells_apart(finished[between], row.pair) }
}

spec fn comes_before(a: Mixup, b: Mixup) -> Bool {
  if a.is_open() != b.is_open() { return a.is_open() }
  if a.pair.distance() != b.pair.distance() { return a.pair.distance() > b.pair.distance() }
  if a.made_in != b.made_in { a.made_in > b.made_in } else { a.pair.first < b.pair.first }
}

fn last_made(finished: [Rose]) -> Map<Pair, Size> {
  claim every pair: Pair { is_latest(result.get(pair), finished, pair, finished.size) }

  var made_in = Map<Pair, Size>()
  for index, judged in finished {
    invariant every pair: Pair { is_latest(made_in.get(pair), finished, pair, index) }

    spec before = made_in
    pairs = made_by(judged)
    for at, pair in pairs {
      invariant every other: Pair {
        made_in.get(other) == if pairs[..at].has(other) { some(index) } else { before.get(other) }
      }

      made_in[pair] = index
    }
  }

  made_in
}

// Whether `found` is the last of the first `count` windows to make a mix-up, or none if none did.
spec fn is_latest(found: Size?, finished: [Rose], pair: Pair, count: Int) -> Bool {
  (if found is some(index) { index < count and makes(finished[index], pair) } else { true })
    and every at in 0..count {
      if makes(finished[at], pair) { found is some(index) and at <= index }
    }
}

fn made_by(judged: Rose) -> List<Pair> {
  claim every pair: Pair { result.has(pair) == makes(judged, pair) }

  judged.mistakes().filter_map(confused_by)
}

// What has become of a pair since the window that last confused it.
fn since(finished: [Rose], pair: Pair, made_in: Size) -> Mixup {
  proved require made_in < finished.size
  claim result.pair == pair and result.made_in == made_in and is_first_to_clear(finished, result)

  for later in made_in + 1..finished.size {
    if clears(finished[later], pair) { return Mixup { pair, made_in, cleared_in: later } }
  }

  Mixup { pair, made_in, cleared_in: none }
}

fn clears(judged: Rose, pair: Pair) -> Bool {
  claim result == tells_apart(judged, pair)

  (design, step) = (judged.design, judged.design.grade.hue_step)
  if step > pair.distance() or not design.spans(pair.first) or not design.spans(pair.second) {
    return false
  }

  for pane in 0..frame.size {
    hue = design.shade(pane).hue
    gap = min(glass.degrees_apart(hue, pair.first), glass.degrees_apart(hue, pair.second))
    if gap < step and not is_in_own_spoke(judged, pane) { return false }
  }

  true
}

fn is_in_own_spoke(judged: Rose, pane: Pane) -> Bool {
  claim result
    == (judged.board.place_of(pane) is :socket(socket)
      and judged.design.shade(socket).hue == judged.design.shade(pane).hue)

  judged.board.place_of(pane) is :socket(socket) and frame.spoke(socket) == frame.spoke(pane)
}

pub fn open_in(finished: [Rose]) -> Set<Pair> {
  claim every pair: Pair { result.has(pair) == is_still_open(finished, pair) }

  Set.of(all_in(finished).filter(row => row.is_open()).map(row => row.pair))
}

// How many mix-ups the last of these windows cleared.
pub fn just_cleared(finished: [Rose]) -> Int {
  all_in(finished).count(row => row.cleared_in is some(index) and index == finished.size - 1)
}
