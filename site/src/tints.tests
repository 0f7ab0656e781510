const style_sheet: [u8] = embed "../style.css"

test "the panels key each reading with the color that its specks have" {
  for comma in Comma.all {
    color = of_reading(comma).css().cut_text(" /").0
    expect style_sheet.contains(".reading-{comma.name} \{ --tint: {color}) }")
  }
}
