// There are only 3,780 shades, so these tests try every one.
fn all_shades() -> List<Shade> {
  var shades = List<Shade>()
  for hue in 0..360 by 2 {
    for lightness in darkest..=palest { shades.push(Shade { hue, lightness }) }
  }

  shades
}

test "every shade has a screen color of its own" {
  expect Set.of(all_shades().map(shade => shade.color().rgba)).size == 180 * 21
}

// The way back is the standard library's. Hue and lightness each move by less than half of the gap
// between two shades, so rounding never changes their order. Clipping would show as lost chroma.
test "every screen color converts back to its shade" {
  for shade in all_shades() {
    (lightness, a, b) = shade.color().to_oklab()
    drift = (b.atan2(a).to_degrees() - F64(shade.hue) + 180.0).floor_mod(360.0) - 180.0
    expect drift.abs() < 1.0
    expect (100.0 * lightness - F64(shade.lightness)).abs() < 0.2
    expect (a.hypot(b) - 0.1).abs() < 0.002
  }
}

test "a color that the screen can't show is refused" {
  expect unclipped(0.5, -0.1, -0.03) is none  // This teal needs less than no red.
  expect unclipped(0.9, 0.0, -0.1) is none    // This blue needs more than full blue.
  expect unclipped(0.6, 0.0, 0.0) == colors.rgb(128, 128, 128)
}

expect degrees_apart(350, 10) == 20
expect degrees_apart(10, 190) == 180
