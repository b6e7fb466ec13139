// Which shade belongs in each socket of a window.
import ./frame { Pane }
import ./glass { Hue, Lightness, Shade }

// How far apart neighbors are: in degrees of hue around a ring, and in points of lightness along a
// spoke. Each hue step divides the circle evenly.
pub table Grade | title: Str | hue_step: Int | lightness_step: Int {
  bold          | "Bold"     | 30            | 10
  gentle        | "Gentle"   | 12            | 7
  subtle        | "Subtle"   | 6             | 5
  faint         | "Faint"    | 4             | 4
  hairline      | "Hairline" | 2             | 3
}

pub fn Grade.finer(self) -> Grade? {
  claim (result is none) == (self == :hairline)
  claim if result is some(finer) {
    finer.hue_step < @hue_step and finer.lightness_step < @lightness_step
  }

  // No grade is skipped.
  claim every other: Grade {
    if result is some(finer) and other.hue_step < @hue_step { other.hue_step <= finer.hue_step }
  }

  Grade.all.get(Int(self) + 1)
}

// All the hues that windows of this grade are made from.
pub fn Grade.hues(self) -> List<Hue> {
  claim result.size * @hue_step == 360
  claim every at, hue in result { hue == at * @hue_step }

  List.filled_by(360 / @hue_step, at => at * @hue_step)
}

// `lightness` is the middle ring's. Hues are multiples of the step, so that all the windows of one
// grade share their hues, and their results can be added up.
pub data Design { grade: Grade, first_hue: Hue, lightness: Lightness }
  where first_hue % grade.hue_step == 0
    and glass.darkest + grade.lightness_step <= lightness <= glass.palest - grade.lightness_step

const middle_lightness = 69
const center_spoke = 5

// The first window goes all the way round the circle of hues.
pub const opening = Design { grade: :bold, first_hue: 0, lightness: middle_lightness }

// The design that has this hue at its sixth spoke, or just after it.
pub fn Design.around(grade: Grade, hue: Hue) -> Design {
  claim result.grade == grade and result.spans(hue)

  first_hue = (hue - hue % grade.hue_step - center_spoke * grade.hue_step).floor_mod(360)
  Design { grade, first_hue, lightness: middle_lightness }
}

// Near the palest or the darkest glass, all three rings stop together, so their steps stay even.
pub fn Design.near_lightness(self, wanted: Int) -> Design {
  margin = @grade.lightness_step
  Design { ..self, lightness: wanted.clamp(glass.darkest + margin, glass.palest - margin) }
}

pub fn Design.shade(self, pane: Pane) -> Shade {
  Shade {
    hue: (@first_hue + frame.spoke(pane) * @grade.hue_step) % 360,
    lightness: @lightness + (1 - frame.ring(pane)) * @grade.lightness_step,
  }
}

pub fn Design.hues(self) -> List<Hue> { List.filled_by(frame.spokes, spoke => @shade(spoke).hue) }

pub fn Design.center_hue(self) -> Hue { @shade(center_spoke).hue }

// Whether a hue lies on the arc from the first spoke to the last.
pub fn Design.spans(self, hue: Hue) -> Bool {
  (hue - @first_hue).floor_mod(360) <= (frame.spokes - 1) * @grade.hue_step
}

// Whether any arc of this grade holds both hues.
pub fn Grade.can_span(self, a: Hue, b: Hue) -> Bool {
  claim result
    == any design: Design { design.grade == self and design.spans(a) and design.spans(b) }

  Design.starting_at(self, a).spans(b) or Design.starting_at(self, b).spans(a)
}

// Of the designs that span this hue, the one that reaches furthest past it.
fn Design.starting_at(grade: Grade, hue: Hue) -> Design {
  Design { grade, first_hue: hue - hue % grade.hue_step, lightness: middle_lightness }
}

pub proof fn no_two_panes_are_alike(design: Design, a: Pane, b: Pane) {
  claim if a != b { design.shade(a) != design.shade(b) }
}

// Around a ring only the hue changes, and by the same step each time.
pub proof fn rings_are_smooth(design: Design, a: Pane, b: Pane) {
  require frame.ring(b) == frame.ring(a) and frame.spoke(b) == frame.spoke(a) + 1
  claim design.shade(b).hue == (design.shade(a).hue + design.grade.hue_step) % 360
  claim design.shade(b).lightness == design.shade(a).lightness
}

// Toward the rim only the lightness changes, and it falls by the same step each time.
pub proof fn spokes_are_smooth(design: Design, a: Pane, b: Pane) {
  require frame.spoke(b) == frame.spoke(a) and frame.ring(b) == frame.ring(a) + 1
  claim design.shade(b).lightness == design.shade(a).lightness - design.grade.lightness_step
  claim design.shade(b).hue == design.shade(a).hue
}

// The planner's claims rest on `spans`, so this ties it to the glass that the player will see.
pub proof fn spans_just_its_own_hues(design: Design, hue: Hue) {
  claim every pane: Pane { design.spans(design.shade(pane).hue) }
  claim if design.spans(hue) {
    any pane: Pane {
      glass.degrees_apart(design.shade(pane).hue, hue) < design.grade.hue_step
    }
  }

  // The pane in question is on the last spoke that the hue has reached.
  if design.spans(hue) {
    spoke = (hue - design.first_hue).floor_mod(360) / design.grade.hue_step
    prove glass.degrees_apart(design.shade(spoke).hue, hue) < design.grade.hue_step
  }
}
