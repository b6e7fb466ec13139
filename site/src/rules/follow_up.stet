// A follow-up is a window one grade finer than an earlier one, across that window's mistakes.
import ./design { Design, Grade }
import ./glass
import ./planner { Plan }
import ./rose { Mistake, Rose }

// A finer window across those of one window's mistakes that no finer one has taken in since.
pub fn plan_for(finished: [Rose], index: Size) -> Plan? {
  require index < finished.size
  claim (result is none)
    == every mistake in finished[index].mistakes() { not is_waiting(finished, index, mistake) }

  claim if result is some(plan) { is_best_follow_up(plan.design, finished, index) }
  claim if result is some(plan) {
    follows_up(plan.design, finished[index])
      and plan.reason == :follow_up(index, count_taken_in(plan.design, finished[index].mistakes()))
  }

  grade = try finished[index].design.grade.finer()
  mistakes = finished[index].mistakes()
  waiting = mistakes.filter(mistake => not is_followed_up(finished[index + 1..], grade, mistake))
  if waiting.is_empty() { return none }

  design = across(grade, waiting)
  Plan { design, reason: :follow_up(index, count_taken_in(design, mistakes)) }
}

pub spec fn follows_up(design: Design, earlier: Rose) -> Bool {
  earlier.design.grade.finer() == design.grade
    and design.grade.hue_step < earlier.design.grade.hue_step
    and design.grade.lightness_step < earlier.design.grade.lightness_step
    and any mistake in earlier.mistakes() { takes_in(design, mistake) }
}

// A mistake waits until a later window, one grade finer, has taken it in.
pub spec fn is_waiting(finished: [Rose], index: Int, mistake: Mistake) -> Bool {
  finer = finished[index].design.grade.finer() else return false
  every later in finished[index + 1..] {
    later.design.grade != finer or not takes_in(later.design, mistake)
  }
}

// It takes in a mistake that's waiting, and no design of its grade would take in more of them.
pub spec fn is_best_follow_up(design: Design, finished: [Rose], index: Int) -> Bool {
  takes_in_the_most(
    design,
    finished[index].mistakes().filter(it => is_waiting(finished, index, it)),
  )
}

spec fn takes_in_the_most(design: Design, mistakes: [Mistake]) -> Bool {
  taken = mistakes.count(it => takes_in(design, it))
  taken > 0 and every other: Design {
    other.grade != design.grade or mistakes.count(it => takes_in(other, it)) <= taken
  }
}

// An arc has to hold both of the hues that were confused. If no arc of its grade could, the pane's
// own hue is enough.
pub fn takes_in(design: Design, mistake: Mistake) -> Bool {
  spec could_meet = any other: Design { other.grade == design.grade and holds_both(other, mistake) }
  claim result
    == if could_meet { holds_both(design, mistake) } else { design.spans(mistake.shade.hue) }

  (own, wanted) = (mistake.shade.hue, mistake.wanted.hue)
  design.spans(own) and (design.spans(wanted) or not design.grade.can_span(own, wanted))
}

spec fn holds_both(design: Design, mistake: Mistake) -> Bool {
  design.spans(mistake.shade.hue) and design.spans(mistake.wanted.hue)
}

fn is_followed_up(later: [Rose], grade: Grade, mistake: Mistake) -> Bool {
  later.any(it => it.design.grade == grade and takes_in(it.design, mistake))
}

fn count_taken_in(design: Design, mistakes: [Mistake]) -> Int {
  mistakes.count(mistake => takes_in(design, mistake))
}

// The design that takes in the most mistakes, with those nearest to its middle, at their lightness.
fn across(grade: Grade, mistakes: [Mistake]) -> Design {
  require not mistakes.is_empty()
  claim result.grade == grade
  claim takes_in_the_most(result, mistakes)

  var best = Design.around(grade, mistakes[0].shade.hue)
  hues = grade.hues()
  for at, hue in hues {
    invariant every tried in hues[..at] {
      count_taken_in(Design.around(grade, tried), mistakes) <= count_taken_in(best, mistakes)
    }

    candidate = Design.around(grade, hue)
    if fit(candidate, mistakes).is_better_than(fit(best, mistakes)) { best = candidate }
  }

  // Any design has the same arc as the candidate that's around its center.
  prove every other: Design {
    if other.grade == grade {
      count_taken_in(other, mistakes) <= count_taken_in(best, mistakes)
    }
  } by {
    prove hues[other.center_hue() / grade.hue_step] == other.center_hue()
    prove Design.around(grade, other.center_hue()).first_hue == other.first_hue
    prove count_taken_in(Design.around(grade, other.center_hue()), mistakes)
      == count_taken_in(other, mistakes)
  }

  // Every mistake is taken in by some design, so the best one takes in at least one.
  prove any design: Design { design.grade == grade and takes_in(design, mistakes[0]) }
  best.near_lightness(rose.mean_lightness(mistakes.filter(mistake => takes_in(best, mistake))))
}

// How well a design suits some mistakes: how many it takes in, and how far those are from its
// middle, as a sum of squared degrees.
data Fit { taken_in: Int, spread: Int }

fn Fit.is_better_than(self, other: Fit) -> Bool {
  @taken_in > other.taken_in or (@taken_in == other.taken_in and @spread < other.spread)
}

fn fit(design: Design, mistakes: [Mistake]) -> Fit {
  hues = mistakes.filter(mistake => takes_in(design, mistake)).map(mistake => mistake.shade.hue)
  spread = hues.sum(hue => {
    gap = glass.degrees_apart(hue, design.center_hue())
    gap * gap
  })

  Fit { taken_in: count_taken_in(design, mistakes), spread }
}
