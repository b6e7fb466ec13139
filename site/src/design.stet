// Which shade belongs in each socket of a window.
import ./frame { Pane }
import ./glass { Hue, Lightness, Shade }

// How far apart neighbors are: in degrees of hue around a ring, and in points of lightness along a
// spoke. Each hue step divides the circle evenly.
pub table Grade | title: Str | hue_step: Int | lightness_step: Int {
  bold          | "Bold"     | 30            | 10
  gentle        | "Gentle"   | 12            | 7
  subtle        | "Subtle"   | 6             | 5
  faint         | "Faint"    | 4             | 4
  hairline      | "Hairline" | 2             | 3
}

pub fn Grade.finer(self) -> Grade? {
  claim (result is none) == (self == :hairline)
  claim if result is some(finer) {
    finer.hue_step < @hue_step and finer.lightness_step < @lightness_step
  }

  Grade.all.get(Int(self) + 1)
}

// `lightness` is the middle ring's. Hues are multiples of the step, so that all the windows of one
// grade share their hues, and their results can be added up.
pub data Design { grade: Grade, first_hue: Hue, lightness: Lightness }
  where first_hue % grade.hue_step == 0
    and glass.darkest + grade.lightness_step <= lightness <= glass.palest - grade.lightness_step

pub const middle_lightness = 69

// The first window goes all the way round the circle of hues.
pub const opening = Design { grade: :bold, first_hue: 0, lightness: middle_lightness }

// The design that has this shade as near to its center as it can. Near the palest or the darkest
// glass, all three rings move together, so that their steps stay even.
pub fn Design.around(grade: Grade, center: Shade) -> Design {
  claim result.grade == grade and result.spans(center.hue)
  claim (result.lightness - center.lightness).abs() <= grade.lightness_step

  (step, margin) = (grade.hue_step, grade.lightness_step)
  Design {
    grade,
    first_hue: (center.hue - center.hue % step - 5 * step).floor_mod(360),
    lightness: center.lightness.clamp(glass.darkest + margin, glass.palest - margin),
  }
}

pub fn Design.shade(self, pane: Pane) -> Shade {
  Shade {
    hue: (@first_hue + frame.spoke(pane) * @grade.hue_step) % 360,
    lightness: @lightness + (1 - frame.ring(pane)) * @grade.lightness_step,
  }
}

// Whether a hue lies on the arc from the first spoke to the last.
pub fn Design.spans(self, hue: Hue) -> Bool {
  (hue - @first_hue).floor_mod(360) <= (frame.spokes - 1) * @grade.hue_step
}

pub proof fn no_two_panes_are_alike(design: Design, a: Pane, b: Pane) {
  claim if a != b { design.shade(a) != design.shade(b) }
}

// Around a ring only the hue changes, and by the same step each time.
pub proof fn rings_are_smooth(design: Design, a: Pane, b: Pane) {
  require frame.ring(b) == frame.ring(a) and frame.spoke(b) == frame.spoke(a) + 1
  claim design.shade(b).hue == (design.shade(a).hue + design.grade.hue_step) % 360
  claim design.shade(b).lightness == design.shade(a).lightness
}

// Toward the rim only the lightness changes, and it falls by the same step each time.
pub proof fn spokes_are_smooth(design: Design, a: Pane, b: Pane) {
  require frame.spoke(b) == frame.spoke(a) and frame.ring(b) == frame.ring(a) + 1
  claim design.shade(b).lightness == design.shade(a).lightness - design.grade.lightness_step
  claim design.shade(b).hue == design.shade(a).hue
}
