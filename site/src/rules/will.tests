test "a comma after Mary makes three heirs" {
  expect heirs(:after_mary) == [:mary, :ann_lee, :rose]
  expect left_out(:after_mary) == [:mary_ann, :lee, :mary_ann_lee]
}

test "a comma after Ann makes two others, and Rose" {
  expect heirs(:after_ann) == [:mary_ann, :lee, :rose]
  expect left_out(:after_ann) == [:mary, :ann_lee, :mary_ann_lee]
}

test "a comma after Lee makes one woman of three names" {
  expect heirs(:after_lee) == [:mary_ann_lee, :rose]
  expect left_out(:after_lee) == [:mary, :mary_ann, :ann_lee, :lee]
}

test "every sentence is the same words, with one comma after the word that it names" (
  comma: Comma,
) {
  split = Int(comma) + 1
  expect comma.sentence == "{words[..split].join(" ")}, {words[split..].join(" ")}"
  expect comma.follows == words[Int(comma)]
}
