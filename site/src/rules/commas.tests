import ./lineage { sample_lineage }

// The clerks slipped in copies 3 and 4.
const start: List<Comma> = [
  :after_lee, :after_lee, :after_lee, :after_mary, :after_ann, :after_lee, :after_mary,
]

test "a move reaches every descendant, even past a slip, and nobody else" {
  expect moved(sample_lineage(), start, Move { id: 1, to: :after_mary })
    == [:after_lee, :after_mary, :after_lee, :after_ann, :after_ann, :after_mary, :after_ann]
}

test "two moves in one line can be taken back in the order that they were made" {
  lineage = sample_lineage()
  var commas = moved(lineage, start, Move { id: 1, to: :after_mary })
  commas = moved(lineage, commas, Move { id: 3, to: :after_lee })
  commas = moved(lineage, commas, Move { id: 1, to: start[1] })
  expect moves_between(lineage, start, commas) == [Move { id: 3, to: :after_ann }]
  expect moved(lineage, commas, Move { id: 3, to: start[3] }) == start
}

test "the moves between two sets of commas lead from one to the other" (steps: List<(u8, Comma)>) {
  lineage = sample_lineage()
  var goal = copy start, replayed = copy start
  for (id, to) in steps { goal = moved(lineage, goal, Move { id: Int(id) % 7, to }) }
  for move in moves_between(lineage, start, goal) { replayed = moved(lineage, replayed, move) }
  expect replayed == goal
}

test "about one clerk in 24 slips" {
  var lineage = Lineage()
  for id in 0..24_000 { _ = lineage.add_copy_of(id) }
  commas = as_copied(lineage, 1)
  var slips = 0
  for id in 1..commas.size {
    if commas[id] != commas[id - 1] { slips += 1 }
  }

  expect commas[0] == :after_lee and 900 < slips < 1100
}
