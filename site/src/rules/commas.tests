import ./lineage { sample_lineage }

// The clerks slipped in copies 3 and 4.
const start: List<Comma> = [
  :after_lee, :after_lee, :after_lee, :after_mary, :after_ann, :after_lee, :after_mary,
]

test "a move reaches every descendant, even past a slip, and nobody else" {
  expect moved(sample_lineage(), start, Move { id: 1, to: :after_mary })
    == [:after_lee, :after_mary, :after_lee, :after_ann, :after_ann, :after_mary, :after_ann]
}

test "two moves in one line can be taken back with the ancestor first" {
  lineage = sample_lineage()
  var commas = moved(lineage, start, Move { id: 1, to: :after_mary })
  commas = moved(lineage, commas, Move { id: 3, to: :after_lee })
  commas = moved(lineage, commas, Move { id: 1, to: start[1] })
  expect moves_between(lineage, start, commas) == [Move { id: 3, to: :after_ann }]
  expect moved(lineage, commas, Move { id: 3, to: start[3] }) == start
}

fn after(moves: [(Int, Comma)]) -> List<Comma> {
  var commas = copy start
  for (id, to) in moves { commas = moved(sample_lineage(), commas, Move { id, to }) }

  commas
}

test "two moves in one line can be undone in reverse, each to where its comma just was" {
  expect after([(1, :after_ann)])[5] == :after_ann
  expect after([(1, :after_ann), (5, :after_mary), (5, :after_ann), (1, :after_lee)]) == start
}

test "a comma that's put back before its source's is carried off again, and can be put back again" {
  moves: List<(Int, Comma)> = [(5, :after_ann), (1, :after_ann), (5, :after_lee), (1, :after_lee)]
  expect moves_between(sample_lineage(), start, after(moves)) == [Move { id: 5, to: :after_mary }]
  expect after(moves + [(5, :after_lee)]) == start
}

test "moves in cousins can be taken back in either order" {
  expect after([(3, :after_lee), (4, :after_lee), (3, :after_mary), (4, :after_ann)]) == start
  expect after([(3, :after_lee), (4, :after_lee), (4, :after_ann), (3, :after_mary)]) == start
}

test "the moves between two sets of commas lead from one to the other" (steps: List<(u8, Comma)>) {
  lineage = sample_lineage()
  var goal = copy start, replayed = copy start
  for (id, to) in steps { goal = moved(lineage, goal, Move { id: Int(id) % 7, to }) }
  for move in moves_between(lineage, start, goal) { replayed = moved(lineage, replayed, move) }
  expect replayed == goal
}

test "about one clerk in 24 slips" {
  var lineage = Lineage()
  for id in 0..24_000 { _ = lineage.add_copy_of(id) }
  commas = as_copied(lineage, 1)
  var slips = 0
  for id in 1..commas.size {
    if commas[id] != commas[id - 1] { slips += 1 }
  }

  expect commas[0] == :after_lee and 900 < slips < 1100
}
