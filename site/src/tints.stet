// The colors that carry a meaning, on the canvas. style.css has the same ones for the panels.
import ./rules/will { Comma }

pub data Tint { red: F64, green: F64, blue: F64 }

pub const rose = Tint { red: 255.0, green: 128.0, blue: 160.0 }

// Amber, blue and silver can be told apart by people who can't tell red from green.
const amber = Tint { red: 250.0, green: 196.0, blue: 112.0 }
const blue = Tint { red: 112.0, green: 186.0, blue: 245.0 }
const silver = Tint { red: 216.0, green: 222.0, blue: 236.0 }

pub table of_reading(comma: Comma) -> Tint {
  :after_mary => amber
  :after_ann  => blue
  :after_lee  => silver
}

// This color as CSS, darkened if `light` is under 1.
pub fn Tint.css(self, light: F64 = 1.0, alpha: F64 = 1.0) -> Text {
  "rgb({(@red * light).round()} {(@green * light).round()} {(@blue * light).round()} / {alpha})"
}
