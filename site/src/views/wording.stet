// What the page calls a window, and how it explains why that one was chosen.
import ../rules/design { Design }
import ../rules/family
import ../rules/frame
import ../rules/planner { Reason }

pub fn title(named: Design) -> Text {
  if named.grade == :bold { return "The whole wheel" }
  hues = named.hues()
  (first, last) = (family.nearest(hues[0]), family.nearest(hues[frame.spokes - 1]))
  if first == last { "A study in {first.name}" } else { "{first.title} into {last.name}" }
}

pub fn steps(named: Design) -> Text { "{named.grade.title} steps of {named.grade.hue_step}°" }

pub fn explain(reason: Reason) -> Text {
  match reason {
    :opening =>
      "The labels fell off the restorer's crates, so you'll have to put the glass back by eye."
    :follow_up(index, covered) => {
      panes = covered.with_noun("pane", "panes")
      "A closer look at the colors of {panes} that you misplaced in window {index + 1}."
    }
    :survey =>
      "There's no mistake to look at more closely, so this one tries hues you've seen less of."
  }
}

expect title(Design.around(:subtle, 0)) == "Orchid into coral"
expect title(Design.around(:hairline, 210)) == "A study in teal"
