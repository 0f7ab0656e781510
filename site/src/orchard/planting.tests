test "there are a hundred thousand copies, all descended from the first" {
  orchard = plant()
  expect orchard.lineage.count() == 100_000 and orchard.plots.size == 100_000
  expect orchard.descendants[0] == 99_999
}

test "no two farms overlap" {
  places = plant().plots.map(plot => plot.at).sorted_by(at => at.x)
  for index, place in places {
    for other in places[index + 1..] {
      if other.x - place.x >= 1.0 { break }
      expect place.distance_to(other) >= 1.0
    }
  }
}

test "a press picks the farm under it, or from afar the lit one with the most descendants" {
  orchard = plant()
  all_lit = List.filled(100_000, true)
  expect orchard.pick(orchard.plots[77_777].at + Vector(0.3, 0.0), 0.45, all_lit) == 77_777
  expect orchard.pick(Vector(0.0, -20.0), 30.0, all_lit) == 0
  expect orchard.pick(Vector(0.0, -20.0), 30.0, List.filled_by(100_000, id => id == 25)) == 25
  expect orchard.pick(Vector(300.0, 50.0), 10.0, all_lit) is none
}
