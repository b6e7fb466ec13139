// The sentences that the page builds from a window, a plan or the results.
import ../rules/chart { Trial }
import ../rules/design { Design, Grade }
import ../rules/family { Family }
import ../rules/frame
import ../rules/glass { Hue }
import ../rules/mixup { Mixup }
import ../rules/planner { Reason }

// Every screen of results says this.
pub const not_a_diagnosis = "This describes this screen and this session, and is not a diagnosis."

pub fn title(design: Design) -> Text {
  if design.grade == :bold { return "The whole wheel" }
  hues = design.hues()
  (first, last) = (Family.nearest(hues[0]), Family.nearest(hues[frame.spokes - 1]))
  if first == last { "A study in {first.name}" } else { "{first.title} into {last.name}" }
}

pub fn steps(design: Design) -> Text { "{design.grade.title} steps of {design.grade.hue_step}°" }

pub fn explain(reason: Reason) -> Text {
  match reason {
    :opening =>
      "The labels fell off the restorer's crates, so you'll have to put the glass back by eye."
    :follow_up(index, covered) => {
      panes = covered.with_noun("pane", "panes")
      "A closer look at the colors of {panes} that you misplaced in window {index + 1}."
    }
    :after_flawless => "Nothing was misplaced, so the steps get finer, in hues you've seen less of."
    :after_finest => "Steps don't come any finer, so it's time for hues you've seen less of."
    :another_try(pair) => "Another try at {named_hue(pair.first)} and {named_hue(pair.second)}."
  }
}

pub fn describe(row: Mixup) -> Text {
  hues = "{Family.nearest(row.pair.first).title} {row.pair.first}° and {named_hue(row.pair.second)}"
  window = match row.cleared_in {
    some(index) => "cleared in window {index + 1}"
    none => "window {row.made_in + 1}"
  }

  "{hues} · {row.pair.distance()}° apart · {window}"
}

fn named_hue(hue: Hue) -> Text { "{Family.nearest(hue).name} {hue}°" }

pub fn summarize(trials: [Trial]) -> Text {
  (hues, strays) =
    (summarize_hues(trials), trials.count(trial => trial.outcome == :wrong_lightness))
  if strays == 0 { return hues }
  "{hues} {strays.with_noun("pane")} had the right hue in the wrong ring."
}

fn summarize_hues(trials: [Trial]) -> Text {
  if chart.widest_open_mixup(trials) is some(widest) {
    places = listed(chart.hardest_families(trials))
    return "Your widest open mix-up is between hues {widest}° apart, in {places}."
  }

  if trials.any(trial => trial.outcome == :cleared_mixup) {
    return "You have cleared every mix-up so far."
  }

  if chart.finest_families(trials) is some((finest, families)) { return praise(finest, families) }

  // Any finished window would have earned one of the sentences above.
  "Finish a window, and your map begins here."
}

fn praise(finest: Grade, families: [Family]) -> Text {
  opening = "You have put every hue in order so far"
  if families.size == Family.all.size {
    return "{opening}, in steps as fine as {finest.hue_step}°."
  }

  "{opening}. Your finest steps were {finest.hue_step}°, in {listed(families)}."
}

fn listed(families: [Family]) -> Text {
  names = families.map(it => Text(it.name))
  if names.size < 2 { return names.join("") }
  "{names[..names.size - 1].join(", ")} and {names[names.size - 1]}"
}

expect listed([:sky]) == "sky" and listed([:rose, :jade, :sky]) == "rose, jade and sky"
expect title(Design.around(:subtle, 0)) == "Orchid into coral"
expect title(Design.around(:hairline, 210)) == "A study in teal"
