// How each farm is lit at this moment.
import ../rules/will { Comma }
import ./ripple { Lamp, Ripple }

// A farm that the filter leaves out is only just visible.
const unlit = 0.14

// `rarity` is the share of farms that the filter leaves out. `grown` is the path length of the
// furthest copy that has appeared.
pub data Lighting {
  commas: [Comma],
  passing: [Bool],
  rarity: F64,
  grown: F64,
  change: read Ripple?,
  progress: F64,
}

pub fn Lighting.lamp(self, id: Int, path_length: F64) -> Lamp {
  ripple = @change else return Lamp { comma: @commas[id] }
  ripple.lamp(@progress, id, path_length, @commas[id])
}

pub fn Lighting.brightness(self, id: Int) -> F64 {
  if @passing[id] { 1.0 } else { unlit }
}

// Moonlight gives the crowns their shape from afar, but would bleach a speck whose `radius` is
// several pixels. The fewer farms pass the filter, the more they shine, so none is lost in a
// shadow.
pub fn Lighting.moonlight(self, id: Int, shine: F64, radius: F64) -> F64 {
  lifted = if @passing[id] { shine + @rarity * (1.0 - shine) } else { shine }
  0.62 + 0.3 * lifted + min(1.0, 0.6 / radius) * (2.3 * lifted * lifted - 0.3)
}
