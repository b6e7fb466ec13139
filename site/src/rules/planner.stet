// Chooses the next window from the ones that the player has finished.
import ./design { Design, Grade }
import ./glass { Hue }
import ./mixup { Pair }
import ./rose { Mistake, Rose }

// `follow_up` is about the finished window at this index, and takes in `covered` of its mistakes.
// `another_try` is the one that the player asks for.
pub type Reason =
  | opening
  | follow_up(index: Int, covered: Int)
  | after_flawless
  | after_finest
  | another_try(Pair)

pub data Plan { design: Design, reason: Reason }

pub fn next(finished: [Rose]) -> Plan {
  // A window with mistakes is followed by a finer one across them, unless there's no finer grade.
  claim if finished.last() is some(last) and last.design.grade != :hairline {
    last.mistakes().is_empty() or follows_up(result.design, last)
  }

  // The player is never told of a mistake that they didn't make.
  claim if result.reason is :follow_up(index, covered) {
    0 <= index < finished.size
      and follows_up(result.design, finished[index])
      and covered == finished[index].mistakes().count(it => takes_in(result.design, it))
  }

  // No mistake is forgotten: other hues are only tried when none is waiting for a closer look.
  claim result.reason is :follow_up(_, _) or every index in 0..finished.size {
    every mistake in finished[index].mistakes() { not is_waiting(finished, index, mistake) }
  }

  claim if result.reason is :follow_up(index, _) {
    is_best_follow_up(result.design, finished, index)
  }

  claim (result.reason == :opening) == finished.is_empty()
  claim if result.reason == :after_flawless {
    finished.last() is some(last)
      and last.mistakes().is_empty()
      and last.design.grade.finer() == result.design.grade
  }

  claim if result.reason == :after_finest { finished.last()?.design.grade == :hairline }

  // There's always a next window, however the earlier ones went.
  claim never panics

  latest = finished.last() else return Plan { design: design.opening, reason: :opening }
  if follow_up(finished, finished.size - 1) is some(plan) { return plan }

  // Nothing has followed the latest window, so any mistake of its own would still be waiting.
  prove if latest.design.grade != :hairline and latest.mistakes().first() is some(mistake) {
    is_waiting(finished, finished.size - 1, mistake)
  }

  // One window may not reach all of another's mistakes, so the rest have waited until now.
  for index in 0..finished.size - 1 {
    if follow_up(finished, index) is some(plan) { return plan }
  }

  match latest.design.grade.finer() {
    some(finer) => Plan { design: survey(finished, finer), reason: :after_flawless }
    none => Plan { design: survey(finished, easiest_unfinished(finished)), reason: :after_finest }
  }
}

// A window for telling one pair of hues apart, if their mix-up is open.
pub fn another_try(finished: [Rose], pair: Pair) -> Plan? {
  claim (result is not none) == mixup.is_still_open(finished, pair)
  claim if result is some(plan) {
    plan.reason == :another_try(pair) and is_made_for(plan.design, pair)
  }

  claim never panics

  row = try mixup.all_in(finished).first_where(it => it.pair == pair and it.is_open())
  mistakes = finished[row.made_in].mistakes().filter(it => mixup.confused_by(it) == pair)
  design = design_for(pair)

  // That window made the mix-up, and the arc holds both of its hues.
  prove mixup.makes(finished[row.made_in], pair)
  prove not mistakes.is_empty()
  prove holds_both(design, mistakes[0]) and takes_in(design, mistakes[0])
  Plan {
    design: design.near_lightness(mean_lightness(design, mistakes)),
    reason: :another_try(pair),
  }
}

// It has the widest steps that don't exceed the pair's distance, the first hue at its fifth spoke
// or just after it, and the second on its arc too.
pub spec fn is_made_for(design: Design, pair: Pair) -> Bool {
  step = design.grade.hue_step
  step <= pair.distance()
    and (every other: Grade { other.hue_step <= step or other.hue_step > pair.distance() })
    and design.shade(4).hue == pair.first / step * step
    and design.spans(pair.first)
    and design.spans(pair.second)
}

fn design_for(pair: Pair) -> Design {
  claim is_made_for(result, pair)

  widest = Grade.all.first_where(it => it.hue_step <= pair.distance())
  grade = widest else panic("no two hues are closer than the finest step")

  // A design is built around its sixth spoke.
  Design.around(grade, (pair.first + grade.hue_step) % 360)
}

// Follow-ups go on until each pair of confused hues has met again in one window of the next grade,
// if there's any design that could hold both.
pub proof fn confused_hues_meet_again(
  finished: [Rose],
  index: Size,
  mistake: Mistake,
  design: Design,
) {
  require index < finished.size and finished[index].mistakes().has(mistake)
  require finished[index].design.grade.finer() == design.grade

  spec placed = finished[index].design.shade(mistake.pane).hue
  spec wanted = finished[index].design.shade(mistake.socket).hue
  claim if design.spans(placed) and design.spans(wanted) {
    next(finished).reason is :follow_up(_, _) or any later in finished[index + 1..] {
      later.design.grade == design.grade
        and later.design.spans(placed)
        and later.design.spans(wanted)
    }
  }
}

pub spec fn follows_up(design: Design, earlier: Rose) -> Bool {
  earlier.design.grade.finer() == design.grade
    and design.grade.hue_step < earlier.design.grade.hue_step
    and design.grade.lightness_step < earlier.design.grade.lightness_step
    and any mistake in earlier.mistakes() { takes_in(design, mistake) }
}

// A mistake waits until a later window, one grade finer, has taken it in.
spec fn is_waiting(finished: [Rose], index: Int, mistake: Mistake) -> Bool {
  finer = finished[index].design.grade.finer() else return false
  every later in finished[index + 1..] {
    later.design.grade != finer or not takes_in(later.design, mistake)
  }
}

// It takes in a mistake that's waiting, and no design of its grade would take in more of them.
spec fn is_best_follow_up(design: Design, finished: [Rose], index: Int) -> Bool {
  takes_in_the_most(
    design,
    finished[index].mistakes().filter(it => is_waiting(finished, index, it)),
  )
}

spec fn takes_in_the_most(design: Design, mistakes: [Mistake]) -> Bool {
  taken = mistakes.count(it => takes_in(design, it))
  taken > 0 and every other: Design {
    other.grade != design.grade or mistakes.count(it => takes_in(other, it)) <= taken
  }
}

// A finer window across those of one window's mistakes that no finer one has taken in since.
fn follow_up(finished: [Rose], index: Size) -> Plan? {
  require index < finished.size
  claim (result is none)
    == every mistake in finished[index].mistakes() { not is_waiting(finished, index, mistake) }

  claim if result is some(plan) { is_best_follow_up(plan.design, finished, index) }
  claim if result is some(plan) {
    follows_up(plan.design, finished[index])
      and plan.reason == :follow_up(index, count_taken_in(plan.design, finished[index].mistakes()))
  }

  grade = try finished[index].design.grade.finer()
  mistakes = finished[index].mistakes()
  waiting = mistakes.filter(mistake => not is_followed_up(finished[index + 1..], grade, mistake))
  if waiting.is_empty() { return none }

  design = across(grade, waiting)
  Plan { design: design, reason: :follow_up(index, count_taken_in(design, mistakes)) }
}

// An arc has to hold both of the hues that were confused. If no arc of its grade could, the pane's
// own hue is enough.
fn takes_in(design: Design, mistake: Mistake) -> Bool {
  spec could_meet = any other: Design { other.grade == design.grade and holds_both(other, mistake) }
  claim result
    == if could_meet { holds_both(design, mistake) } else { design.spans(mistake.shade.hue) }

  (own, wanted) = (mistake.shade.hue, mistake.wanted.hue)
  design.spans(own) and (design.spans(wanted) or not design.grade.can_span(own, wanted))
}

spec fn holds_both(design: Design, mistake: Mistake) -> Bool {
  design.spans(mistake.shade.hue) and design.spans(mistake.wanted.hue)
}

fn is_followed_up(later: [Rose], grade: Grade, mistake: Mistake) -> Bool {
  later.any(it => it.design.grade == grade and takes_in(it.design, mistake))
}

fn count_taken_in(design: Design, mistakes: [Mistake]) -> Int {
  mistakes.count(mistake => takes_in(design, mistake))
}

// The design that takes in the most mistakes, with those nearest to its middle, at their lightness.
fn across(grade: Grade, mistakes: [Mistake]) -> Design {
  require not mistakes.is_empty()
  claim result.grade == grade
  claim any mistake in mistakes { takes_in(result, mistake) }
  claim takes_in_the_most(result, mistakes)

  var best = Design.around(grade, mistakes[0].shade.hue)
  hues = grade.hues()
  for at, hue in hues {
    invariant every tried in hues[..at] {
      count_taken_in(Design.around(grade, tried), mistakes) <= count_taken_in(best, mistakes)
    }

    candidate = Design.around(grade, hue)
    if fit(candidate, mistakes) > fit(best, mistakes) { best = candidate }
  }

  // Any design has the same arc as the candidate that's around its center.
  prove every other: Design {
    if other.grade == grade {
      count_taken_in(other, mistakes) <= count_taken_in(best, mistakes)
    }
  } by {
    prove hues[other.center_hue() / grade.hue_step] == other.center_hue()
    prove Design.around(grade, other.center_hue()).first_hue == other.first_hue
    prove count_taken_in(Design.around(grade, other.center_hue()), mistakes)
      == count_taken_in(other, mistakes)
  }

  // Every mistake is taken in by some design, so the best one takes in at least one.
  prove any design: Design { design.grade == grade and takes_in(design, mistakes[0]) }
  best.near_lightness(mean_lightness(best, mistakes))
}

// How light, on average, the misplaced panes that a design takes in are.
fn mean_lightness(design: Design, mistakes: [Mistake]) -> Int {
  proved require count_taken_in(design, mistakes) > 0

  taken = mistakes.filter(mistake => takes_in(design, mistake))
  taken.sum(mistake => mistake.shade.lightness) / taken.size
}

fn fit(candidate: Design, mistakes: [Mistake]) -> (Int, Int) {
  hues = mistakes.filter(mistake => takes_in(candidate, mistake)).map(mistake => mistake.shade.hue)
  spread = hues.sum(hue => {
    gap = glass.degrees_apart(hue, candidate.center_hue())
    gap * gap
  })

  (count_taken_in(candidate, mistakes), -spread)
}

// With no mistakes to follow, this picks the most hues that are new at a grade, and then those that
// the player has seen least.
fn survey(finished: [Rose], grade: Grade) -> Design {
  candidates = grade.hues().map(hue => Design.around(grade, hue))
  best = candidates.min_by(candidate => {
    repeated = candidate.hues().count(hue => is_tried(finished, grade, hue))
    seen = candidate.hues().sum(hue => finished.count(earlier => earlier.design.spans(hue)))
    (repeated, seen)
  })

  best else panic("every grade has hues")
}

// After the finest grade, the player gets a rest at one that hasn't yet been all round the circle.
fn easiest_unfinished(finished: [Rose]) -> Grade {
  unfinished = Grade.all.first_where(it => not it.hues().all(hue => is_tried(finished, it, hue)))
  unfinished else :hairline
}

fn is_tried(roses: [Rose], grade: Grade, hue: Hue) -> Bool {
  roses.any(earlier => earlier.design.grade == grade and earlier.design.spans(hue))
}
