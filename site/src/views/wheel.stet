// The map, drawn as a rose of its own. Hue goes round it, and each band outward is a finer grade.
import colors { Color }
import ../rules/chart { Outcome, Trial }
import ../rules/design { Grade }
import ../rules/family { Family }
import ../rules/glass { Hue, Shade }
import ./tracery { polar }

const hub_radius = 112.0
const band_width = 65.0

// The hues are squeezed into a little less than a circle, to leave a gap for the bands' labels.
const squeeze = 338.0 / 360.0

// The hue that's at the bottom, which puts the gap between orchid and rose.
const bottom_hue = 165.0

const tick = "M -6 0 L -2 5 L 6 -5"

// The map is about hues, whichever ring they were in, so it shows them all equally light.
const map_lightness = 74

// The table and the list of mix-ups use this too, so that their swatches match the wheel.
pub fn color_of(hue: Hue) -> Color { Shade { hue, lightness: map_lightness }.color() }

fn angle_of(hue: F64) -> F64 {
  180.0 + ((hue - bottom_hue + 180.0).floor_mod(360.0) - 180.0) * squeeze
}

fn band_middle(grade: Grade) -> F64 { hub_radius + (F64(Int(grade)) + 0.5) * band_width }

fn cell_outline(grade: Grade, hue: Hue) -> Text {
  (angle, half_turn) = (angle_of(F64(hue)), F64(grade.hue_step) * squeeze / 2.0)
  (from, to) = (angle - half_turn, angle + half_turn)
  half_depth = band_width / 2.0 - 2.0
  (near, far) = (band_middle(grade) - half_depth, band_middle(grade) + half_depth)
  """
    M {polar(far, from).coordinates()} A {far} {far} 0 0 1 {polar(far, to).coordinates()}
    L {polar(near, to).coordinates()} A {near} {near} 0 0 0 {polar(near, from).coordinates()} Z
    """
}

pub view Wheel(trials: List<Trial>) {
  <svg
    class="wheel"
    viewBox={tracery.view_box}
    role="img"
    aria-label="Your map of hues. The table below has its figures."
  >
    <defs>
      <pattern
        id="hatching"
        width="9"
        height="9"
        patternUnits="userSpaceOnUse"
        patternTransform="rotate(45)"
      >
        <rect width="6" height="9" fill="#141414"/>
      </pattern>
    </defs>
    for grade in Grade.all { <Band trials={trials} grade={grade}/> }
    for family in Family.all {
      at = polar(hub_radius + 5.0 * band_width + 48.0, angle_of(F64(family.hue())))
      <text class="family" x={at.x} y={at.y}>{family.title}</text>
    }
    <text class="caveat" y="-16">"this screen,"</text>
    <text class="caveat" y="18">"this session"</text>
  </svg>
}

// The marks come after all the cells, so that no cell covers the edge of its neighbor's.
view Band(trials: List<Trial>, grade: Grade) {
  live cells = grade.hues().map(hue => (hue, chart.mark(trials, grade, hue)))

  <g id="band-{grade.name}">
    for (hue, mark) in @cells key hue {
      <path
        class="cell"
        class.untried={mark is none}
        data-hue={hue}
        d={cell_outline(grade, hue)}
        fill={color_of(hue)}
      />
    }
    for (hue, mark) in @cells key hue {
      if mark is some(outcome) { <Mark grade={grade} hue={hue} outcome={outcome}/> }
    }
    <text class="step" y={-band_middle(grade)}>"{grade.hue_step}°"</text>
  </g>
}

view Mark(grade: Grade, hue: Hue, outcome: Outcome) {
  match outcome {
    :home => {}
    :open_mixup => <path class="mixed-hue" data-hue={hue} d={cell_outline(grade, hue)}/>
    :cleared_mixup => <ClearedMark grade={grade} hue={hue}/>
    :wrong_lightness => {
      at = polar(band_middle(grade), angle_of(F64(hue)))
      <circle
        class="mixed-lightness"
        data-hue={hue}
        cx={at.x}
        cy={at.y}
        r={min(3 + grade.hue_step, 10)}
      />
    }
  }
}

// The outline still shows in a cell that's too narrow for its tick to be made out.
view ClearedMark(grade: Grade, hue: Hue) {
  live at = polar(band_middle(grade), angle_of(F64(hue)))
  live scale = F64(min(2 * grade.hue_step + 2, 16)) / 8.0

  <g class="cleared-hue" data-hue={hue}>
    <path class="outline" d={cell_outline(grade, hue)}/>
    <path class="tick" d={tick} transform="translate({@at.coordinates()}) scale({@scale})"/>
  </g>
}

pub view Legend() {
  <ul class="legend" aria-label="Key to the map">
    <li><i></i>"All in order"</li>
    <li><i class="hatched"></i>"Hue mixed up"</li>
    <li><i class="dotted"></i>"Only lightness mixed up"</li>
    <li>
      <i class="ticked">
        <svg viewBox="-9 -9 18 18" aria-hidden="true"><path class="tick" d={tick}/></svg>
      </i>
      "Mixed up, then cleared"
    </li>
    <li><i class="untried"></i>"Not tried yet"</li>
  </ul>
}

// Hues run clockwise from the gap, as they do from the first window's keystone.
expect angle_of(345.0).is_near(11.0, 0.001) and angle_of(165.0) == 180.0
expect angle_of(344.0) < 349.0 and angle_of(344.0) > angle_of(330.0)
