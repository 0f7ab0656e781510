test "there are a hundred thousand copies, all descended from the first" {
  orchard = plant()
  expect orchard.lineage.count() == 100_000 and orchard.plots.size == 100_000
  expect orchard.descendants[0] == 99_999
}

test "no two farms overlap" {
  places = plant().plots.map(plot => plot.at).sorted_by(at => at.x)
  for index, place in places {
    for other in places[index + 1..] {
      if other.x - place.x >= 1.0 { break }
      expect place.distance_to(other) >= 1.0
    }
  }
}
