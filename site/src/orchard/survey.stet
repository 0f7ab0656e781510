// What each frame needs to know about every plot, as plain columns of numbers. A browser goes
// through these several times faster than it does a list of records.
import ../vector { Vector }
import ./camera { Camera }
import ./planting { Orchard }

// A plot's span is how far from it anything of its own is drawn, including its branch.
pub data Survey {
  xs: List<F64>,
  ys: List<F64>,
  spans: List<F64>,
  path_lengths: List<F64>,
  shines: List<F64>,
}

pub fn Survey.new(orchard: Orchard) -> Survey {
  plots = orchard.plots
  Survey {
    xs: plots.map(plot => plot.at.x),
    ys: plots.map(plot => plot.at.y),
    spans: List.filled_by(
      plots.size,
      id => 1.0 + plots[id].path_length - plots[orchard.lineage.sources[id]].path_length,
    ),
    path_lengths: plots.map(plot => plot.path_length),
    shines: plots.map(plot => plot.shine),
  }
}

// The copies whose farms or branches may be on the screen.
pub fn Survey.in_view(self, camera: Camera) -> List<Int> {
  half = camera.frame / (2.0 * camera.scale)
  var ids = List<Int>()
  for id, span in @spans {
    is_across = (@xs[id] - camera.middle.x).abs() <= half.x + span
    if is_across and (@ys[id] - camera.middle.y).abs() <= half.y + span { ids.push(id) }
  }

  ids
}

test "an overview has every copy in view, and a close-up has its farm and the twigs that leave it" {
  orchard = planting.plant()
  frame = Vector(900.0, 600.0)
  expect orchard.plots.all(plot => Camera.overview(frame).sees(plot.at, 0.0))
  expect Survey(orchard).in_view(Camera.overview(frame)).size == 100_000
  near = Survey(orchard).in_view(Camera.close_up(frame, orchard.plots[52].at))
  expect orchard.lineage.sources[53] == 52 and near.has(52) and near.has(53) and near.size < 300
}
