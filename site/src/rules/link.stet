// How copies and moves are written in the page's address, as in "?copy=7&moved=7.Mary_21.Ann".
import ./commas { Move }
import ./will { Comma }

pub fn write_moves(moves: [Move]) -> Text {
  moves.map(move => "{move.id + 1}.{move.to.follows}").join("_")
}

// Returns none unless the text is the number of one of `count` copies.
pub fn read_id(text: Str, count: Int) -> Int? {
  claim if result is some(id) { 0 <= id < count }

  number = try text.to_int()
  if 1 <= number <= count { number - 1 } else { none }
}

// Anyone can type an address, so whatever can't be read is left out.
pub fn read_moves(text: Str, count: Int) -> List<Move> {
  claim every move in result { 0 <= move.id < count }

  text.split('_').list().filter_map(written => read_move(written, count))
}

fn read_move(text: Str, count: Int) -> Move? {
  (number, word) = text.cut('.')
  Move {
    id: try read_id(number, count),
    to: try Comma.all.first_where(comma => comma.follows == word),
  }
}

test "moves read back as they were written" (steps: List<(u8, Comma)>) {
  moves = steps.map(((id, to)) => Move { id, to })
  expect read_moves(write_moves(moves), 256) == moves
}

expect read_moves("0.Ann_10.Ann_3.Rose__x_9.Lee_4", 9) == [Move { id: 8, to: :after_lee }]
