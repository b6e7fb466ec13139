// What the finished windows say about the player's eye. It's only ever a count of what happened,
// and nothing is guessed about a hue or a grade that wasn't tried.
import ./design { Grade }
import ./family { Family }
import ./frame { Pane, Socket }
import ./glass { Hue }
import ./mixup { Pair }
import ./rose { Rose }

// From best to worst. A pane in the wrong spoke is part of a mix-up, whichever ring it's in.
pub type Outcome = home | cleared_mixup | wrong_lightness | open_mixup

// What became of one loose pane of the finished window at index `window`. Anchors aren't trials,
// since the player didn't place them. `miss` is how many degrees its hue is from the one that
// belongs in the socket where it sat.
pub data Trial { window: Size, grade: Grade, hue: Hue, outcome: Outcome, miss: Int }
  where if outcome is :cleared_mixup | :open_mixup { miss > 0 } else { miss == 0 }

pub fn trials_in(finished: [Rose]) -> List<Trial> {
  // Each pane that the player set is counted once, and nothing else is.
  claim every trial: Trial {
    result.count(it => it == trial) == times_seen(trial, finished)
  }

  // So the map neither makes up a mix-up nor hides one.
  claim every trial: Trial {
    result.has(trial) == any pane: Pane { is_about(trial, finished, pane) }
  }

  open = mixup.open_in(finished)
  var trials = List<Trial>()
  for window in 0..finished.size {
    invariant every trial: Trial {
      trials.count(it => it == trial)
        == if trial.window < window { times_seen(trial, finished) } else { 0 }
    }

    trials.append(trials_of(finished, window, open))
  }

  trials
}

fn trials_of(finished: [Rose], window: Size, open: Set<Pair>) -> List<Trial> {
  proved require window < finished.size and are_open(open, finished)
  claim every trial: Trial {
    result.count(it => it == trial)
      == if trial.window == window { times_seen(trial, finished) } else { 0 }
  }

  var trials = List<Trial>()
  for pane in 0..frame.size {
    if trial_of(finished, window, pane, open) is some(trial) { trials.push(trial) }
  }

  trials
}

spec fn are_open(pairs: Set<Pair>, finished: [Rose]) -> Bool {
  every pair: Pair { pairs.has(pair) == mixup.is_still_open(finished, pair) }
}

spec fn times_seen(trial: Trial, finished: [Rose]) -> Int {
  range_list(0, frame.size).count(pane => is_about(trial, finished, pane))
}

// The code tells a pane that's home by its position. This goes by the shades that were exchanged.
spec fn is_about(trial: Trial, finished: [Rose], pane: Pane) -> Bool {
  judged = finished.get(trial.window) else return false
  :socket(at) = judged.board.place_of(pane) else return false
  (placed, wanted) = (judged.design.shade(pane), judged.design.shade(at))
  is_open =
    Pair.between(placed.hue, wanted.hue) is some(pair) and mixup.is_still_open(finished, pair)
  not frame.is_anchor(pane)
    and trial.grade == judged.design.grade
    and trial.hue == placed.hue
    and (trial.outcome == :home) == (placed == wanted)
    and (trial.outcome == :open_mixup) == is_open
    and (trial.outcome == :cleared_mixup) == (placed.hue != wanted.hue and not is_open)
    and trial.miss == glass.degrees_apart(placed.hue, wanted.hue)
}

fn trial_of(finished: [Rose], window: Size, pane: Pane, open: Set<Pair>) -> Trial? {
  proved require window < finished.size and are_open(open, finished)
  claim if finished[window].board.is_full() { (result is none) == frame.is_anchor(pane) }
  claim every trial: Trial {
    (result == trial) == (trial.window == window and is_about(trial, finished, pane))
  }

  if frame.is_anchor(pane) { return none }
  judged = finished[window]
  :socket(socket) = judged.board.place_of(pane) else return none
  (hue, wanted) = (judged.design.shade(pane).hue, judged.design.shade(socket).hue)
  outcome: Outcome = match Pair.between(hue, wanted) {
    some(pair) => if open.has(pair) { :open_mixup } else { :cleared_mixup }
    none => if pane == socket { :home } else { :wrong_lightness }
  }

  Trial { window, grade: judged.design.grade, hue, outcome, miss: glass.degrees_apart(hue, wanted) }
}

// The map's mark for one hue at one grade: the worst that has happened there, if anything has.
pub fn mark(trials: [Trial], grade: Grade, hue: Hue) -> Outcome? {
  claim if result is some(outcome) { has_happened(trials, grade, hue, outcome) }
  claim every trial in trials {
    if trial.grade == grade and trial.hue == hue {
      result is some(worst) and Int(worst) >= Int(trial.outcome)
    }
  }

  // In whatever order Outcome is, nothing hides an open mix-up, no success hides a mistake, and a
  // cleared mix-up hides nothing else.
  claim (result == :open_mixup) == has_happened(trials, grade, hue, :open_mixup)
  claim if has_happened(trials, grade, hue, :cleared_mixup) { result != :home }
  claim if has_happened(trials, grade, hue, :wrong_lightness) {
    result != :home and result != :cleared_mixup
  }

  here = trials.filter(trial => trial.grade == grade and trial.hue == hue)
  Outcome.all.last_where(outcome => here.any(trial => trial.outcome == outcome))
}

spec fn has_happened(trials: [Trial], grade: Grade, hue: Hue, outcome: Outcome) -> Bool {
  any trial in trials {
    trial.grade == grade and trial.hue == hue and trial.outcome == outcome
  }
}

pub fn of_family(trials: [Trial], family: Family) -> List<Trial> {
  claim result == trials.filter(trial => family.holds(trial.hue))

  trials.filter(trial => Family.nearest(trial.hue) == family)
}

// The largest miss, in degrees, of the panes whose mix-up is open.
pub fn widest_open_mixup(trials: [Trial]) -> Int? {
  claim if result is some(widest) {
    any trial in trials { trial.miss == widest and trial.outcome == :open_mixup }
  }

  claim every trial in trials {
    if trial.outcome == :open_mixup { result is some(widest) and widest >= trial.miss }
  }

  trials.filter(trial => trial.outcome == :open_mixup).map(trial => trial.miss).max()
}

// The finest grade whose steps are wider than every open mix-up, and at which some window had all
// of these hues in order. Luck with fine steps doesn't count for someone who still mixes up hues
// that are as far apart, and clearing a mix-up earns nothing for the window that made it.
pub fn finest_in_order(trials: [Trial]) -> Grade? {
  claim if result is some(grade) {
    any trial in trials { trial.grade == grade and earns_credit(trial, trials) }
  }

  // Credit that was earned is never withheld.
  claim every trial in trials {
    if earns_credit(trial, trials) {
      result is some(grade) and grade.hue_step <= trial.grade.hue_step
    }
  }

  widest = widest_open_mixup(trials) else 0
  spoiled = Set.of(trials.filter(trial => trial.miss > 0).map(trial => trial.window))
  Grade.all.last_where(grade => {
    grade.hue_step > widest and trials.any(it => it.grade == grade and not spoiled.has(it.window))
  })
}

spec fn earns_credit(trial: Trial, trials: [Trial]) -> Bool {
  every other in trials {
    (other.window != trial.window or other.miss == 0)
      and (other.outcome != :open_mixup or other.miss < trial.grade.hue_step)
  }
}

// The finest steps that any family has in order, and the families that have them.
pub fn finest_families(trials: [Trial]) -> (Grade, List<Family>)? {
  claim if result is some((finest, families)) {
    not families.is_empty() and every family: Family {
      families.has(family) == (finest_in_order(of_family(trials, family)) == finest)
    }
  }

  // The summary only speaks of every hue if no family is left out.
  claim if result is some((_, families)) and families.size == Family.all.size {
    every family: Family { families.has(family) }
  }

  // No family has earned more than it's told.
  claim every family: Family {
    if finest_in_order(of_family(trials, family)) is some(earned) {
      result is some((finest, _)) and finest.hue_step <= earned.hue_step
    }
  }

  rows = Family.all.map(family => finest_in_order(of_family(trials, family)))
  finest = try Grade.all.last_where(grade => rows.has(grade))
  (finest, Family.all.filter(family => rows[Int(family)] == finest))
}

// The families in which the widest open mix-ups happened.
pub fn hardest_families(trials: [Trial]) -> List<Family> {
  claim every family: Family {
    result.has(family) == any trial in trials {
      family.holds(trial.hue)
        and trial.outcome == :open_mixup
        and widest_open_mixup(trials) == trial.miss
    }
  }

  // The map's sentence about mix-ups always has a family to name.
  claim result.is_empty() == (widest_open_mixup(trials) is none)

  widest = widest_open_mixup(trials) else return []
  worst = trials.filter(trial => trial.outcome == :open_mixup and trial.miss == widest)
  Family.all.filter(family => worst.any(trial => Family.nearest(trial.hue) == family))
}

// However far a pane strayed, neither the summary nor its family's row makes less of it, and the
// wheel marks it, until a later window has told the two hues apart.
pub proof fn no_open_miss_is_understated(
  finished: [Rose],
  window: Size,
  pane: Pane,
  socket: Socket,
  pair: Pair,
) {
  require window < finished.size and finished[window].board.place_of(pane) == :socket(socket)
  require pair.joins(
    finished[window].design.shade(pane).hue,
    finished[window].design.shade(socket).hue,
  )
  require mixup.is_still_open(finished, pair)

  spec (design, trials) = (finished[window].design, trials_in(finished))
  spec hue = design.shade(pane).hue
  spec miss = glass.degrees_apart(hue, design.shade(socket).hue)
  spec row = of_family(trials, Family.nearest(hue))
  claim (widest_open_mixup(trials) else 0) >= miss
  claim (widest_open_mixup(row) else 0) >= miss
  claim if finest_in_order(row) is some(credited) { credited.hue_step > miss }
  claim mark(trials, design.grade, hue) == :open_mixup

  trial = Trial { window, grade: design.grade, hue, outcome: :open_mixup, miss }
  prove is_about(trial, finished, pane) and trials.has(trial)
  prove row.has(trial)
}
