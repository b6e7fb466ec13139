// Chooses the next window from the ones that the player has finished: a follow-up while any mistake
// is waiting, and otherwise a survey of other hues.
import ./design { Design }
import ./follow_up { follows_up, is_best_follow_up, is_waiting, takes_in }
import ./mixup { Pair }
import ./rose { Mistake, Rose }
import ./survey

// `follow_up` is about the finished window at this index, and takes in `covered` of its mistakes.
// `another_try` is the one that the player asks for.
pub type Reason =
  | opening
  | follow_up(index: Int, covered: Int)
  | after_flawless
  | after_finest
  | another_try(Pair)

pub data Plan { design: Design, reason: Reason }

pub fn next(finished: [Rose]) -> Plan {
  // A window with mistakes is followed by a finer one across them, unless there's no finer grade.
  claim if finished.last() is some(last) and last.design.grade != :hairline {
    last.mistakes().is_empty() or follows_up(result.design, last)
  }

  // The player is never told of a mistake that they didn't make.
  claim if result.reason is :follow_up(index, covered) {
    0 <= index < finished.size
      and follows_up(result.design, finished[index])
      and covered == finished[index].mistakes().count(it => takes_in(result.design, it))
  }

  // No mistake is forgotten: other hues are only tried when none is waiting for a closer look.
  claim result.reason is :follow_up(_, _) or every index in 0..finished.size {
    every mistake in finished[index].mistakes() { not is_waiting(finished, index, mistake) }
  }

  claim if result.reason is :follow_up(index, _) {
    is_best_follow_up(result.design, finished, index)
  }

  claim (result.reason == :opening) == finished.is_empty()
  claim if result.reason == :after_flawless {
    finished.last() is some(last)
      and last.mistakes().is_empty()
      and last.design.grade.finer() == result.design.grade
  }

  claim if result.reason == :after_finest { finished.last()?.design.grade == :hairline }

  // There's always a next window, however the earlier ones went.
  claim never panics

  latest = finished.last() else return Plan { design: design.opening, reason: :opening }
  if follow_up.plan_for(finished, finished.size - 1) is some(plan) { return plan }

  // Nothing has followed the latest window, so any mistake of its own would still be waiting.
  prove if latest.design.grade != :hairline and latest.mistakes().first() is some(mistake) {
    is_waiting(finished, finished.size - 1, mistake)
  }

  // One window may not reach all of another's mistakes, so the rest have waited until now.
  for index in 0..finished.size - 1 {
    if follow_up.plan_for(finished, index) is some(plan) { return plan }
  }

  match latest.design.grade.finer() {
    some(finer) => Plan { design: survey.design_at(finished, finer), reason: :after_flawless }
    none => {
      grade = survey.easiest_unfinished(finished)
      Plan { design: survey.design_at(finished, grade), reason: :after_finest }
    }
  }
}

// Follow-ups go on until each pair of confused hues has met again in one window of the next grade,
// if there's any design that could hold both.
pub proof fn confused_hues_meet_again(
  finished: [Rose],
  index: Size,
  mistake: Mistake,
  design: Design,
) {
  require index < finished.size and finished[index].mistakes().has(mistake)
  require finished[index].design.grade.finer() == design.grade

  spec placed = finished[index].design.shade(mistake.pane).hue
  spec wanted = finished[index].design.shade(mistake.socket).hue
  claim if design.spans(placed) and design.spans(wanted) {
    next(finished).reason is :follow_up(_, _) or any later in finished[index + 1..] {
      later.design.grade == design.grade
        and later.design.spans(placed)
        and later.design.spans(wanted)
    }
  }
}
