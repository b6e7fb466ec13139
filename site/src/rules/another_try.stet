// The window that "Try again" deals, for telling one pair of hues apart.
import ./design { Design, Grade }
import ./mixup { Pair }
import ./planner { Plan }
import ./rose { Rose }

// There's only a plan while the pair's mix-up is open.
pub fn plan_for(finished: [Rose], pair: Pair) -> Plan? {
  claim (result is not none) == mixup.is_still_open(finished, pair)
  claim if result is some(plan) {
    plan.reason == :another_try(pair) and is_made_for(plan.design, pair)
  }

  claim never panics

  row = try mixup.all_in(finished).first_where(it => it.pair == pair and it.is_open())
  mistakes = finished[row.made_in].mistakes().filter(it => mixup.confused_by(it) == pair)

  // That window made the mix-up, so some of its panes were misplaced.
  prove mixup.makes(finished[row.made_in], pair)
  design = design_for(pair).near_lightness(rose.mean_lightness(mistakes))
  Plan { design, reason: :another_try(pair) }
}

// It has the widest steps that don't exceed the pair's distance, the first hue at its fifth spoke
// or just after it, and the second on its arc too.
spec fn is_made_for(design: Design, pair: Pair) -> Bool {
  step = design.grade.hue_step
  step <= pair.distance()
    and (every other: Grade { other.hue_step <= step or other.hue_step > pair.distance() })
    and design.shade(4).hue == pair.first / step * step
    and design.spans(pair.first)
    and design.spans(pair.second)
}

fn design_for(pair: Pair) -> Design {
  claim is_made_for(result, pair)

  widest = Grade.all.first_where(it => it.hue_step <= pair.distance())
  grade = widest else panic("no two hues are closer than the finest step")

  // A design is built around its sixth spoke.
  Design.around(grade, (pair.first + grade.hue_step) % 360)
}
