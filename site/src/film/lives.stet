// A farm's three lives side by side, with a row for each part of the story that any of them has.
import ../rules/fate { Fate, fate_of }
import ../rules/story { Part, Scene, scenes }
import ../rules/will { Comma }
import ./cards

// `cards` has each reading's card, in the order of the commas, or none if that life lacks the part.
pub data Row { key part: Part, year: Int, cards: List<Text?> }

// The card that all three lives have, if it's the same in each.
pub fn Row.shared(self) -> Text? {
  require @cards.size == Comma.all.size
  claim every words: Text {
    (result == words) == every comma: Comma { @cards[Int(comma)] == words }
  }

  if @cards.all(card => card == @cards[0]) { @cards[0] } else { none }
}

pub fn rows(id: Int) -> List<Row> {
  // The rows are in the order that every film keeps, and none is empty.
  claim every later in 0..result.size {
    every earlier in 0..later { Int(result[earlier].part) < Int(result[later].part) }
  }

  claim every row in result {
    row.cards.size == 3 and row.cards.any(card => card is not none)
  }

  // Every scene of each life has a row.
  claim every comma: Comma {
    every scene in scenes(fate_of(id, comma)) { result.any(row => row.part == scene.part()) }
  }

  // And every cell is true to its life.
  claim every row in result {
    every comma: Comma { is_true_to(row, fate_of(id, comma)) }
  }

  every_part = Part.all.map(part => row_of(id, part))
  prove every row in every_part {
    every comma: Comma { is_true_to(row, fate_of(id, comma)) }
  }

  every_part.filter(row => row.cards.any(card => card is not none))
}

// A life's cell has its film's card for that part, in its year, and is empty if there's no such
// card.
spec fn is_true_to(row: Row, fate: Fate) -> Bool {
  card = row.cards.get(Int(fate.comma)) else return false
  (card is not none) == scenes(fate).any(scene => scene.part() == row.part)
    and every scene in scenes(fate) {
      if scene.part() == row.part {
        card == cards.words(fate, scene) and row.year == story.year(fate, scene)
      }
    }
}

fn row_of(id: Int, part: Part) -> Row {
  claim result.part == part and result.cards.size == 3
  claim every comma: Comma { is_true_to(result, fate_of(id, comma)) }

  Row {
    part,
    year: part.year_at(id),
    cards: Comma.all.map(comma => card_of(fate_of(id, comma), part)),
  }
}

fn card_of(fate: Fate, part: Part) -> Text? {
  claim (result is not none) == scenes(fate).any(scene => scene.part() == part)
  claim every scene in scenes(fate) {
    if scene.part() == part { result == cards.words(fate, scene) }
  }

  proof story.parts_come_in_order(fate)
  cards.words(fate, try scenes(fate).first_where(scene => scene.part() == part))
}
