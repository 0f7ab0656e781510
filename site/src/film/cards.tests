import ../rules/census { Filter, Wish }
import ../rules/fate { fate_of }

fn script(fate: Fate) -> Text {
  story.scenes(fate).map(scene => words(fate, scene)).join("\n")
}

fn grants(fate: Fate, wish: Wish) -> Bool { Filter { wishes: [wish] }.passes(fate) }

test "a farm passes a filter just when its cards say so" (id: u32, comma: Comma) {
  fate = fate_of(id, comma)
  cards = script(fate)
  expect grants(fate, :pear_survived) == cards.contains("The pear tree stands.")
  expect grants(fate, :pear_survived) != cards.contains("The pear tree is gone.")
  expect grants(fate, :turned_away) == cards.contains("is turned away.")
  expect grants(fate, :prospered) == cards.contains("The scheme pays!")
  expect grants(fate, :room_for_the_left_out) == will.left_out(comma).any(
    who => cards.contains("gives {who.called} a room")
      or cards.contains("Rose takes in {who.called}.")
  )
  for guest in Person.all {
    expect grants(fate, :rose_took_in(guest)) == cards.contains("Rose takes in {guest.called}.")
  }
}

test "the first card names the heirs" {
  expect words(fate_of(1, :after_mary), :reading).ends_with("to Mary and Ann Lee and Rose.")
  expect words(fate_of(1, :after_ann), :reading).ends_with("to Mary Ann and Lee and Rose.")
  expect words(fate_of(1, :after_lee), :reading).ends_with("to Mary Ann Lee and Rose.")
}

test "no card is too long to read" (id: u32, comma: Comma) {
  for card in script(fate_of(id, comma)).lines() { expect card.words().list().size <= 30 }
}
