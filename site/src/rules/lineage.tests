// Copies 1 and 2 are made from 0, copies 3 and 5 from 1, copy 4 from 2, and copy 6 from 3.
pub fn sample_lineage() -> Lineage {
  var lineage = Lineage()
  for source in [0, 0, 1, 2, 1, 3] { _ = lineage.add_copy_of(source) }

  lineage
}

test "a line has the copy and its descendants, but not its cousins or its source" {
  expect sample_lineage().line_of(1) == [false, true, false, true, false, true, true]
  expect sample_lineage().line_of(4) == [false, false, false, false, true, false, false]
}

test "descendants are counted to any depth" {
  expect sample_lineage().descendant_counts() == [6, 3, 1, 1, 0, 0, 0]
}

test "an ancestry begins at the first copy" {
  expect sample_lineage().ancestry(6) == [0, 1, 3, 6]
  expect sample_lineage().ancestry(0) == [0]
}
