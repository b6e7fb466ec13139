// What the finished windows say about the player's eye. It's only ever a count of what happened,
// and nothing is guessed about a hue or a grade that wasn't tried.
import ./design { Grade }
import ./family { Family }
import ./frame { Pane, Socket }
import ./glass { Hue }
import ./rose { Rose }

// A pane that's in the wrong spoke and the wrong ring counts as `wrong_hue`.
pub type Outcome = home | wrong_lightness | wrong_hue

// What became of one loose pane. Anchors aren't trials, since the player didn't place them.
// `miss` is how many degrees its hue is from the one that belongs in the socket where it sat.
pub data Trial { grade: Grade, hue: Hue, outcome: Outcome, miss: Int }
  where if outcome == :wrong_hue { miss > 0 } else { miss == 0 }

pub fn trials_in(finished: [Rose]) -> List<Trial> {
  // Each pane that the player set is counted once, and nothing else is.
  claim every trial: Trial {
    result.count(it => it == trial) == finished.sum(judged => times_seen(trial, judged))
  }

  // So the map neither makes up a mix-up nor hides one.
  claim every trial: Trial {
    result.has(trial) == any judged in finished {
      any pane: Pane { is_about(trial, judged, pane) }
    }
  }

  var trials = List<Trial>()
  for judged in finished { trials.append(trials_of(judged)) }

  trials
}

fn trials_of(judged: Rose) -> List<Trial> {
  claim every trial: Trial { result.count(it => it == trial) == times_seen(trial, judged) }

  var trials = List<Trial>()
  for pane in 0..frame.size {
    if trial_of(judged, pane) is some(trial) { trials.push(trial) }
  }

  trials
}

spec fn times_seen(trial: Trial, judged: Rose) -> Int {
  range_list(0, frame.size).count(pane => is_about(trial, judged, pane))
}

// The code goes by position. This goes by the shades that were exchanged.
spec fn is_about(trial: Trial, judged: Rose, pane: Pane) -> Bool {
  :socket(at) = judged.board.place_of(pane) else return false
  (placed, wanted) = (judged.design.shade(pane), judged.design.shade(at))
  not frame.is_anchor(pane)
    and trial.grade == judged.design.grade
    and trial.hue == placed.hue
    and (trial.outcome == :home) == (placed == wanted)
    and (trial.outcome == :wrong_hue) == (placed.hue != wanted.hue)
    and trial.miss == glass.degrees_apart(placed.hue, wanted.hue)
}

fn trial_of(judged: Rose, pane: Pane) -> Trial? {
  claim if judged.board.is_full() { (result is none) == frame.is_anchor(pane) }
  claim every trial: Trial { (result == trial) == is_about(trial, judged, pane) }

  if frame.is_anchor(pane) { return none }
  :socket(socket) = judged.board.place_of(pane) else return none
  hue = judged.design.shade(pane).hue
  miss = glass.degrees_apart(hue, judged.design.shade(socket).hue)
  Trial { grade: judged.design.grade, hue, outcome: outcome_of(pane, socket), miss }
}

fn outcome_of(pane: Pane, socket: Socket) -> Outcome {
  if frame.spoke(pane) != frame.spoke(socket) { return :wrong_hue }
  if pane == socket { :home } else { :wrong_lightness }
}

// The map's mark for one hue at one grade: the worst that has happened there, if anything has.
pub fn mark(trials: [Trial], grade: Grade, hue: Hue) -> Outcome? {
  claim if result is some(outcome) { has_happened(trials, grade, hue, outcome) }
  claim every trial in trials {
    if trial.grade == grade and trial.hue == hue {
      result is some(worst) and Int(worst) >= Int(trial.outcome)
    }
  }

  // Nothing hides a mix-up of hue, and no success hides a mistake, in whatever order Outcome is.
  claim (result == :wrong_hue) == has_happened(trials, grade, hue, :wrong_hue)
  claim if has_happened(trials, grade, hue, :wrong_lightness) { result != :home }

  here = trials.filter(trial => trial.grade == grade and trial.hue == hue)
  Outcome.all.last_where(outcome => here.any(trial => trial.outcome == outcome))
}

spec fn has_happened(trials: [Trial], grade: Grade, hue: Hue, outcome: Outcome) -> Bool {
  any trial in trials {
    trial.grade == grade and trial.hue == hue and trial.outcome == outcome
  }
}

pub fn of_family(trials: [Trial], wanted: Family) -> List<Trial> {
  claim result == trials.filter(trial => wanted.holds(trial.hue))

  trials.filter(trial => family.nearest(trial.hue) == wanted)
}

// The largest miss, in degrees, if any pane had the wrong hue.
pub fn widest_mixup(trials: [Trial]) -> Int? {
  claim if result is some(widest) {
    any trial in trials { trial.miss == widest and trial.outcome == :wrong_hue }
  }

  claim every trial in trials {
    if trial.outcome == :wrong_hue { result is some(widest) and widest >= trial.miss }
  }

  trials.filter(trial => trial.outcome == :wrong_hue).map(trial => trial.miss).max()
}

// The finest grade that was tried and whose steps are wider than every miss. Luck with fine steps
// doesn't count for someone who has mixed up hues that are as far apart, or further.
pub fn finest_in_order(trials: [Trial]) -> Grade? {
  claim if result is some(grade) {
    trials.any(trial => trial.grade == grade) and trials.all(trial => trial.miss < grade.hue_step)
  }

  // Credit that was earned is never withheld.
  claim every trial in trials {
    if trials.all(it => it.miss < trial.grade.hue_step) {
      result is some(grade) and grade.hue_step <= trial.grade.hue_step
    }
  }

  widest = widest_mixup(trials) else 0
  Grade.all.last_where(grade => grade.hue_step > widest and trials.any(it => it.grade == grade))
}

// The families in which the widest mix-ups happened.
pub fn hardest_families(trials: [Trial]) -> List<Family> {
  claim every named: Family {
    result.has(named) == any trial in trials {
      named.holds(trial.hue) and widest_mixup(trials) == trial.miss
    }
  }

  // The map's sentence about mix-ups always has a family to name.
  claim result.is_empty() == (widest_mixup(trials) is none)

  widest = widest_mixup(trials) else return []
  worst = trials.filter(trial => trial.miss == widest)
  Family.all.filter(named => worst.any(trial => family.nearest(trial.hue) == named))
}

// However far a pane strayed, neither the summary nor its family's row makes less of it.
pub proof fn no_miss_is_understated(finished: [Rose], judged: Rose, pane: Pane, socket: Socket) {
  require finished.has(judged) and judged.board.place_of(pane) == :socket(socket)

  spec hue = judged.design.shade(pane).hue
  spec miss = glass.degrees_apart(hue, judged.design.shade(socket).hue)
  spec row = of_family(trials_in(finished), family.nearest(hue))
  claim (widest_mixup(trials_in(finished)) else 0) >= miss
  claim (widest_mixup(row) else 0) >= miss
  claim if finest_in_order(row) is some(credited) { credited.hue_step > miss }

  // An anchor has no trial, but it can't miss either.
  if trial_of(judged, pane) is some(trial) {
    prove trial.miss == miss and trials_in(finished).has(trial)
    prove row.has(trial)
  } else {
    prove miss == 0
  }
}
