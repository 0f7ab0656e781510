// A change of commas is made at once, but is shown as a ring of light that runs along the branches.
import ../rules/will { Comma }
import ../vector { Vector }
import ./planting { Plot }

// How much of a ripple's time each lamp spends flaring.
const flare_time = 0.3

// `nearest` and `furthest` are the path lengths of the first and last lamps to change.
pub type Ripple { before: List<Comma>, nearest: F64, furthest: F64, pub readonly lamp_count: Int }

pub fn Ripple.new(plots: [Plot], take before: List<Comma>, after: [Comma]) -> Ripple {
  claim result.lamp_count == range_list(0, plots.size).count(id => before.get(id) != after.get(id))

  var path_lengths = List<F64>()
  for id, plot in plots {
    if before[id] != after[id] { path_lengths.push(plot.path_length) }
  }

  Ripple {
    before,
    nearest: path_lengths.min() else 0.0,
    furthest: path_lengths.max() else 0.0,
    lamp_count: path_lengths.size,
  }
}

// The reading that a farm is shown with, and how brightly it's flaring, from 0 to 1.
pub data Lamp { comma: Comma, flare: F64 = 0.0 }

// A farm's lamp when the ripple's `progress`, from 0 to 1, is carrying it toward `comma`.
pub fn Ripple.lamp(self, progress: F64, id: Int, path_length: F64, comma: Comma) -> Lamp {
  claim result.comma == comma or result.comma == @before.get(id)

  // A house whose comma didn't move never seems to change.
  claim if @before.get(id) == comma { result.flare == 0.0 }

  if @before[id] == comma { return Lamp { comma } }
  turn = (1.0 - flare_time) * (path_length - @nearest) / (@furthest - @nearest + 1.0)
  if progress < turn { return Lamp { comma: @before[id] } }
  Lamp { comma, flare: max(0.0, 1.0 - (progress - turn) / flare_time) }
}

test "a ripple changes the near lamps first, and leaves the others alone" {
  first = Plot { at: Vector {}, bend: Vector {}, path_length: 0.0, shine: 1.0 }
  plots = [0.0, 50.0, 99.0].map(path_length => Plot { ..first, path_length })
  ripple = Ripple(plots, [:after_lee, :after_lee, :after_lee], [:after_ann, :after_lee, :after_ann])
  expect ripple.lamp(0.0, 0, 0.0, :after_ann) == Lamp { comma: :after_ann, flare: 1.0 }
  expect ripple.lamp(0.4, 1, 50.0, :after_lee) == Lamp { comma: :after_lee }
  expect ripple.lamp(0.4, 2, 99.0, :after_ann) == Lamp { comma: :after_lee }
  expect ripple.lamp(1.0, 2, 99.0, :after_ann) == Lamp { comma: :after_ann }
}
