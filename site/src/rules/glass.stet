// The shades that glass comes in, and the screen color of each.
//
// A shade is a point of Oklab, a space in which equal distances look about equally different. All
// shades have the same chroma, so a step of 4° is as long among the greens as among the reds.
import colors { Color }

// At this chroma, every hue fits in sRGB from the darkest lightness to the palest.
const chroma = 0.1
pub const darkest = 59
pub const palest = 79

// Hues are an even number of degrees, since 8 bits a channel can't keep single degrees apart.
pub type Hue = Int where 0 <= it < 360 and it % 2 == 0

// Oklab's lightness, as a percentage.
pub type Lightness = Int where darkest <= it <= palest

pub data Shade { hue: Hue, lightness: Lightness }

// How many degrees lie between two hues, going the shorter way round.
pub fn degrees_apart(a: Hue, b: Hue) -> Int {
  claim 0 <= result <= 180
  claim (a + result) % 360 == b or (b + result) % 360 == a

  gap = (a - b).abs()
  min(gap, 360 - gap)
}

// glass.tests tries every shade, and none is refused.
pub fn Shade.color(self) -> Color {
  angle = F64(@hue).to_radians()
  color = unclipped(F64(@lightness) / 100.0, chroma * angle.cos(), chroma * angle.sin())
  color else panic("every shade is inside sRGB")
}

// Converts from Oklab. Where `colors.oklab` would clip a color to fit sRGB, this returns none.
fn unclipped(lightness: F64, a: F64, b: F64) -> Color? {
  long = (lightness + 0.3963377774 * a + 0.2158037573 * b).powi(3)
  medium = (lightness - 0.1055613458 * a - 0.0638541728 * b).powi(3)
  short = (lightness - 0.0894841775 * a - 1.2914855480 * b).powi(3)
  red = try channel(4.0767416621 * long - 3.3077115913 * medium + 0.2309699292 * short)
  green = try channel(-1.2684380046 * long + 2.6097574011 * medium - 0.3413193965 * short)
  blue = try channel(-0.0041960863 * long - 0.7034186147 * medium + 1.7076147010 * short)
  colors.rgb(red, green, blue)
}

fn channel(light: F64) -> u8? {
  claim if light < 0.0 or light > 1.0 { result is none }

  if light < 0.0 or light > 1.0 { return none }
  u8.of(try (255.0 * colors.linear_to_srgb(light)).round().to_int())
}
