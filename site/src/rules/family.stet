// Names for the twelve parts of the circle of hues. The first is centered on 0°.
import ./glass { Hue }

pub table Family | title: Str {
  rose           | "Rose"
  coral          | "Coral"
  amber          | "Amber"
  gold           | "Gold"
  olive          | "Olive"
  green          | "Green"
  jade           | "Jade"
  teal           | "Teal"
  sky            | "Sky"
  blue           | "Blue"
  violet         | "Violet"
  orchid         | "Orchid"
}

pub fn Family.hue(self) -> Hue { 30 * Int(self) }

pub spec fn Family.holds(self, hue: Hue) -> Bool { glass.degrees_apart(@hue(), hue) < 15 }

pub fn Family.nearest(hue: Hue) -> Family {
  // A hue is in just one family, so the table's rows neither share a pane nor leave one out.
  claim every family: Family { family.holds(hue) == (family == result) }

  Family.all[(hue + 15) % 360 / 30]
}

expect [344, 346, 14, 16].map(hue => Family.nearest(hue)) == [:orchid, :rose, :rose, :coral]
