import colors

expect Grade.all.map(grade => grade.hue_step) == [30, 12, 6, 4, 2]
expect Grade.all.filter_map(grade => grade.finer()?.hue_step) == [12, 6, 4, 2]

// These colors were worked out separately, from Oklab's published matrices.
test "the opening window runs from pale rose at the center to deep magenta at the rim" {
  expect opening.shade(0).color() == colors.parse("#f09fb8")
  expect opening.shade(18).color() == colors.parse("#47b09e")
  expect opening.shade(35).color() == colors.parse("#9f679a")
}

test "a window can lie across the place where hues wrap round" {
  design = Design.around(:faint, 2)
  hues = frame.sockets[..12].map(pane => design.shade(pane).hue)
  expect hues == [340, 344, 348, 352, 356, 0, 4, 8, 12, 16, 20, 24]
  expect design.spans(340) and design.spans(24)
  expect not design.spans(338) and not design.spans(26)
}

test "a window around the palest glass keeps its steps, and moves darker to fit" {
  design = Design.around(:subtle, 90).near_lightness(79)
  expect [0, 12, 24].map(pane => design.shade(pane).lightness) == [79, 74, 69]
}

test "the next grade can hold two hues just when they're near enough" {
  (grade, widest) =
    each((Grade.bold, 120), (Grade.gentle, 60), (Grade.subtle, 42), (Grade.faint, 20))
  finer = grade.finer() else panic("only the finest grade has none")
  for a in grade.hues() {
    for b in grade.hues() {
      expect finer.can_span(a, b) == (glass.degrees_apart(a, b) <= widest)
    }
  }
}
