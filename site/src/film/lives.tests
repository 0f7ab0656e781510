test "each column is its life's film, card for card and year for year" (comma: Comma) {
  for id in 0..300 {
    fate = fate_of(id, comma)
    column = rows(id).filter_map(row => (row.year, try row.cards[Int(comma)]))
    expect column == scenes(fate).map(scene => (story.year(fate, scene), cards.words(fate, scene)))
  }
}

test "No. 274 has every part, and shares only the cards that all three lives have" {
  sheet = rows(273)
  expect sheet.map(row => row.part) == Part.all
  expect sheet.filter(row => row.shared() is not none).map(row => row.part)
    == [:peril, :war, :stranger]
}

test "a part that no life has gets no row" {
  expect rows(6).size == 14 and not rows(6).any(row => row.part is :stranger | :replanting)
}
