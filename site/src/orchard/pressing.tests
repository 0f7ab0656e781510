import ../rules/luck

// A camera that's a little to one side of `spot`, and shows specks this many pixels wide.
fn camera_near(spot: Vector, speck_width: F64) -> Camera {
  Camera {
    middle: spot + Vector(1.0, -0.5),
    scale: speck_width / 0.84,
    frame: Vector(900.0, 600.0),
  }
}

fn lit_at_random(share: F64) -> List<Bool> {
  List.filled_by(100_000, id => luck.fraction(id, 0) < share)
}

test "once specks are 5 pixels wide, a press anywhere on a lit one picks its farm" {
  set_time_limit(120s)
  orchard = planting.plant()
  for share in [1.0, 0.5] {
    is_lit = lit_at_random(share)
    for turn in 0..200 {
      id = if turn < planting.tree_count { turn } else { luck.below(turn, 1, 100_000) }
      if not is_lit[id] { continue }
      width = [5.001, 6.0, 8.0, 12.0, 19.0, 150.0][turn % 6]
      camera = camera_near(orchard.plots[id].at, width)
      off_middle = Vector.at_angle(F64(turn)) * (width / 2.0 * F64(turn % 5) / 4.0)
      pixel = camera.to_screen(orchard.plots[id].at) + off_middle
      expect farm_at(orchard, camera, pixel, is_lit) == id
    }
  }
}

// The rule as README.md gives it, measured in pixels.
fn farm_meant(orchard: Orchard, camera: Camera, pixel: Vector, is_lit: [Bool]) -> Int? {
  gaps = orchard.plots.map(plot => camera.to_screen(plot.at).distance_to(pixel))
  var lit = List<Int>(), dimmed = List<Int>()
  for id, gap in gaps {
    if gap > 11.0 and gap > camera.scale / 2.0 { continue }
    if is_lit[id] { lit.push(id) } else { dimmed.push(id) }
  }

  rivals = if lit.is_empty() { dimmed } else { lit }
  if 0.84 * camera.scale < 5.0 { return rivals.max_by(id => orchard.descendants[id]) }
  rivals.min_by(id => gaps[id])
}

test "a press prefers a lit farm: the nearest, or from afar the one with the most descendants" {
  set_time_limit(120s)
  orchard = planting.plant()
  var turn = 0
  for share in [1.0, 0.3, 0.02, 0.0] {
    is_lit = lit_at_random(share)
    for width in [0.7, 4.999, 5.001, 8.0, 40.0] {
      for _ in 0..10 {
        turn += 1
        spot = orchard.plots[luck.below(turn, 1, 100_000)].at
        camera = camera_near(spot, width)
        pixel = camera.to_screen(spot) + Vector(luck.wobble(turn, 2), luck.wobble(turn, 3)) * 30.0
        expect farm_at(orchard, camera, pixel, is_lit) == farm_meant(orchard, camera, pixel, is_lit)
      }
    }
  }
}

test "a press picks the farm under it, or from afar the lit one with the most descendants" {
  orchard = planting.plant()
  all_lit = List.filled(100_000, true)
  expect pick_from_afar(orchard, orchard.plots[77_777].at + Vector(0.3, 0.0), 0.45, all_lit)
    == 77_777
  expect pick_from_afar(orchard, Vector(0.0, -20.0), 30.0, all_lit) == 0
  expect pick_from_afar(orchard, Vector(0.0, -20.0), 30.0, List.filled_by(100_000, id => id == 25))
    == 25
  expect pick_from_afar(orchard, Vector(300.0, 50.0), 10.0, all_lit) is none
}
