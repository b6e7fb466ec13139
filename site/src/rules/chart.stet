// What the finished windows say about the player's eye. It's only ever a count of what happened,
// and nothing is guessed about a hue or a grade that wasn't tried.
import ./design { Grade }
import ./family { Family }
import ./frame { Pane, Socket }
import ./glass { Hue }
import ./rose { Rose }

// A pane that's in the wrong spoke and the wrong ring counts as `wrong_hue`.
pub type Outcome = home | wrong_lightness | wrong_hue

// What became of one loose pane. Anchors aren't trials, since the player didn't place them.
pub data Trial { grade: Grade, hue: Hue, outcome: Outcome }

pub fn trials_in(finished: [Rose]) -> List<Trial> {
  finished.flat_map(judged => frame.sockets.filter_map(pane => trial_of(judged, pane)))
}

fn trial_of(judged: Rose, pane: Pane) -> Trial? {
  claim if judged.board.is_full() { (result is none) == frame.is_anchor(pane) }

  // The outcome goes by position, and has to agree with the shades that were exchanged.
  claim if result is some(trial) and judged.board.place_of(pane) is :socket(at) {
    (placed, wanted) = (judged.design.shade(pane), judged.design.shade(at))
    trial.grade == judged.design.grade
      and trial.hue == placed.hue
      and (trial.outcome == :home) == (placed == wanted)
      and (trial.outcome == :wrong_hue) == (placed.hue != wanted.hue)
  }

  if frame.is_anchor(pane) { return none }
  :socket(socket) = judged.board.place_of(pane) else return none
  hue = judged.design.shade(pane).hue
  Trial { grade: judged.design.grade, hue, outcome: outcome_of(pane, socket) }
}

fn outcome_of(pane: Pane, socket: Socket) -> Outcome {
  if frame.spoke(pane) != frame.spoke(socket) { return :wrong_hue }
  if pane == socket { :home } else { :wrong_lightness }
}

// The map's mark for one hue at one grade: the worst that has happened there, if anything has.
pub fn mark(trials: [Trial], grade: Grade, hue: Hue) -> Outcome? {
  claim if result is some(outcome) { trials.has(Trial { grade, hue, outcome }) }
  claim every trial in trials {
    if trial.grade == grade and trial.hue == hue {
      result is some(worst) and Int(worst) >= Int(trial.outcome)
    }
  }

  Outcome.all.last_where(outcome => trials.has(Trial { grade, hue, outcome }))
}

pub fn of_family(trials: [Trial], wanted: Family) -> List<Trial> {
  trials.filter(trial => family.nearest(trial.hue) == wanted)
}

// The coarsest grade at which a hue was put out of order.
pub fn widest_mixup(trials: [Trial]) -> Grade? {
  claim if result is some(grade) {
    any trial in trials { trial.grade == grade and trial.outcome == :wrong_hue }
  }

  claim every trial in trials {
    if trial.outcome == :wrong_hue {
      result is some(grade) and grade.hue_step >= trial.grade.hue_step
    }
  }

  Grade.all.first_where(grade => trials.any(it => it.grade == grade and it.outcome == :wrong_hue))
}

// The finest grade at which every hue was in order. Luck with fine steps doesn't count for someone
// who has mixed up wider ones.
pub fn finest_in_order(trials: [Trial]) -> Grade? {
  claim if result is some(grade) {
    trials.any(trial => trial.grade == grade)
      and trials.all(trial => trial.outcome != :wrong_hue or trial.grade.hue_step < grade.hue_step)
  }

  failed_step = widest_mixup(trials)?.hue_step else 0
  Grade.all.last_where(
    grade => grade.hue_step > failed_step and trials.any(it => it.grade == grade)
  )
}

// The families in which the widest mix-ups happened.
pub fn hardest_families(trials: [Trial]) -> List<Family> {
  widest = widest_mixup(trials) else return []
  Family.all.filter(it => widest_mixup(of_family(trials, it)) == widest)
}
