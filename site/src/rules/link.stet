// How copies and moves are written in the page's address, as in "?copy=7&moved=7.Mary_21.Ann".
// The browser remembers moves in the same way.
import ./commas { Move }
import ./lineage { Lineage }
import ./will { Comma }

pub fn write_id(id: Int) -> Text { "{id + 1}" }

pub fn write_moves(moves: [Move]) -> Text { moves.map(write_move).join("_") }

fn write_move(move: Move) -> Text { "{write_id(move.id)}.{move.to.follows}" }

// Returns none unless the text is the number of one of `count` copies.
pub fn read_id(text: Str, count: Int) -> Int? {
  claim if result is some(id) { 0 <= id < count }
  claim never panics

  number = try text.to_int()
  if 1 <= number <= count { number - 1 } else { none }
}

// Anyone can type an address, so whatever can't be read is left out.
pub fn read_moves(text: Str, count: Int) -> List<Move> {
  claim every move in result { 0 <= move.id < count }
  claim never panics

  text.split('_').list().filter_map(written => read_move(written, count))
}

// Only the page writes what's remembered. If a part can't be read, the rest would put the commas
// where nobody left them.
pub fn read_all_or_none(text: Str, count: Int) -> List<Move> {
  claim result.is_empty() or write_moves(result) == text
  claim every move in result { 0 <= move.id < count }

  moves = read_moves(text, count)
  if write_moves(moves) == text { moves } else { [] }
}

fn read_move(text: Str, count: Int) -> Move? {
  (number, word) = text.cut('.')
  Move {
    id: try read_id(number, count),
    to: try Comma.all.first_where(comma => comma.follows == word),
  }
}

pub proof fn a_number_reads_back(id: Int, count: Int) {
  require 0 <= id < count
  claim read_id(write_id(id), count) == id
}

pub proof fn moves_read_back(moves: [Move], count: Int) {
  require every move in moves { 0 <= move.id < count }
  claim read_moves(write_moves(moves), count) == moves

  prove every move in moves {
    read_move(write_move(move), count) == move and not write_move(move).has('_')
  } by {
    a_move_reads_back(move, count)
  }

  if not moves.is_empty() {
    prove write_moves(moves).split('_').list().size == moves.size
    prove every turn, move in moves {
      write_moves(moves).split('_').list()[turn] == write_move(move)
    }
  }
}

// However the commas lie, what's remembered of them brings back every one, and the same number for
// "Put back".
pub proof fn remembered_commas_come_back(lineage: Lineage, as_copied: [Comma], left: [Comma]) {
  require as_copied.size == lineage.count(), left.size == lineage.count()

  spec moves = commas.moves_between(lineage, as_copied, left)
  spec recalled = read_all_or_none(write_moves(moves), lineage.count())
  claim recalled == moves
  claim commas.moved_in_turn(lineage, as_copied, recalled) == left

  moves_read_back(moves, lineage.count())
}

proof fn a_move_reads_back(move: Move, count: Int) {
  require 0 <= move.id < count <= Int.max_value()
  claim read_move(write_move(move), count) == move
  claim not write_move(move).has('_')
}

test "moves read back as they were written" (steps: List<(u8, Comma)>) {
  moves = steps.map(((id, to)) => Move { id, to })
  expect read_moves(write_moves(moves), 256) == moves
  expect read_all_or_none(write_moves(moves), 256) == moves
}

expect read_moves("0.Ann_10.Ann_3.Rose__x_9.Lee_4", 9) == [Move { id: 8, to: :after_lee }]

test "remembered moves are all left out if any can't be read" {
  expect read_all_or_none(each("7.Ann_9.Ma", "7.Ann_10.Lee", "7.Ann_", "x_7.Ann"), 9).is_empty()
}
