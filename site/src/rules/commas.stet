// Where the comma is in every copy, and what happens when one is moved.
//
// A clerk who slips puts the comma one or two places further on than he found it, going round from
// the last place to the first. He makes the same slip whatever he's given to copy. So when a comma
// is moved, it moves just as far in every descendant.
import ./lineage { Lineage }
import ./luck
import ./will { Comma }

part proofs/commas

const copies_for_each_slip = 24

table next(comma: Comma) -> Comma {
  :after_mary => :after_ann
  :after_ann  => :after_lee
  :after_lee  => :after_mary
}

type Slip = faithful | one_place | two_places

fn slip_between(from: Comma, to: Comma) -> Slip {
  if to == from { :faithful } else if to == next(from) { :one_place } else { :two_places }
}

fn slipped(comma: Comma, slip: Slip) -> Comma {
  match slip {
    :faithful => comma
    :one_place => next(comma)
    :two_places => next(next(comma))
  }
}

// The commas as the clerks left them.
pub fn as_copied(lineage: Lineage, seed: Int) -> List<Comma> {
  claim result.size == lineage.count()

  var commas: List<Comma> = [:after_lee]
  for id in 1..lineage.count() {
    slip: Slip = match luck.below(id, seed, 2 * copies_for_each_slip) {
      0 => :one_place
      1 => :two_places
      else => :faithful
    }

    commas.push(slipped(commas[lineage.sources[id]], slip))
  }

  commas
}

// Puts the comma of the copy `id` at the place `to`.
pub data Move { id: Int, to: Comma }

// What a move does, for the claims about several of them.
spec fn after_move(lineage: Lineage, commas: [Comma], move: Move) -> [Comma] {
  claim result.size == commas.size

  was = commas.get(move.id) else return commas
  range_list(0, commas.size).map(id => if lineage.is_in_line(id, move.id) {
    slipped(commas[id], slip_between(was, move.to))
  } else {
    commas[id]
  })
}

spec fn after_moves(lineage: Lineage, commas: [Comma], moves: [Move]) -> [Comma] {
  claim result.size == commas.size

  last = moves.last() else return commas
  after_move(lineage, after_moves(lineage, commas, moves[..moves.size - 1]), last)
}

spec fn are_within(lineage: Lineage, moves: [Move]) -> Bool {
  every move in moves { 0 <= move.id < lineage.count() }
}

spec fn touches(moves: [Move], id: Int) -> Bool {
  any move in moves { move.id == id }
}

pub fn moved(lineage: Lineage, commas: [Comma], move: Move) -> List<Comma> {
  require commas.size == lineage.count(), 0 <= move.id < commas.size
  claim result.size == commas.size and result[move.id] == move.to
  claim result == after_move(lineage, commas, move)

  // A copy changes if it's in the line of one whose comma really moved, and never otherwise.
  claim every id in 0..commas.size {
    (result[id] != commas[id]) == (lineage.is_in_line(id, move.id) and move.to != commas[move.id])
  }

  slip = slip_between(commas[move.id], move.to)
  line = lineage.line_of(move.id)
  List.filled_by(commas.size, id => if line[id] { slipped(commas[id], slip) } else { commas[id] })
}

pub fn moved_in_turn(lineage: Lineage, commas: [Comma], moves: [Move]) -> List<Comma> {
  require commas.size == lineage.count(), moves.all(move => 0 <= move.id < commas.size)
  claim result == after_moves(lineage, commas, moves)

  var now: List<Comma> = copy commas
  for turn, move in moves {
    invariant now == after_moves(lineage, commas, moves[..turn])

    now = moved(lineage, now, move)
  }

  now
}

pub proof fn moving_back_restores(lineage: Lineage, commas: [Comma], move: Move) {
  require commas.size == lineage.count(), 0 <= move.id < commas.size

  spec back = Move { id: move.id, to: commas[move.id] }
  claim moved(lineage, moved(lineage, commas, move), back) == commas
}

// A move doesn't change any other clerk's work. A faithful copy stays faithful to its source.
pub proof fn other_slips_stay(lineage: Lineage, commas: [Comma], move: Move, id: Int) {
  require commas.size == lineage.count(), 0 <= move.id < commas.size
  require 0 < id < commas.size, id != move.id

  spec after = moved(lineage, commas, move)
  spec source = lineage.sources[id]
  claim slip_between(after[source], after[id]) == slip_between(commas[source], commas[id])
}

// The fewest moves that turn `from` into `to`, in the order to make them.
pub fn moves_between(lineage: Lineage, from: [Comma], to: [Comma]) -> List<Move> {
  require from.size == lineage.count(), to.size == lineage.count()
  claim are_within(lineage, result) and after_moves(lineage, from, result) == to
  claim result.is_empty() == (from == to)

  // There's one for each copy that now differs from its source in another way than it did.
  claim result.size == changed_slips(lineage, from, to)

  var moves = List<Move>()
  for id, source in lineage.sources {
    // In this order, no move disturbs a comma that an earlier one has placed.
    invariant is_ancestors_first(lineage, moves)
    invariant every move in moves { 0 <= move.id < id and move.to == to[move.id] }
    invariant every done in 0..id {
      touches(moves, done) or not has_changed_slip(lineage, from, to, done)
    }

    invariant moves.size
      == range_list(0, id).count(done => has_changed_slip(lineage, from, to, done))

    inherited = if id == 0 { Slip.faithful } else { slip_between(from[source], to[source]) }
    if slip_between(from[id], to[id]) != inherited { moves.push(Move { id, to: to[id] }) }
  }

  proof ancestors_first_reaches(lineage, from, to, moves)
  moves
}

// No shorter list does the same, so "Put back" never counts more commas than were moved.
pub proof fn moves_between_are_fewest(lineage: Lineage, from: [Comma], to: [Comma], made: [Move]) {
  require from.size == lineage.count(), are_within(lineage, made)
  require to == after_moves(lineage, from, made)
  claim moves_between(lineage, from, to).size <= made.size

  each_move_changes_one_slip(lineage, from, made)
}

// No copy is moved twice, or before a copy that it descends from.
spec fn is_ancestors_first(lineage: Lineage, moves: [Move]) -> Bool {
  every later in 0..moves.size {
    every earlier in 0..later { not lineage.is_in_line(moves[earlier].id, moves[later].id) }
  }
}

// `backs` takes the moves last first, and puts each comma where it was just before that move.
spec fn undoes_in_reverse(lineage: Lineage, start: [Comma], made: [Move], backs: [Move]) -> Bool {
  backs.size == made.size and every turn, move in made {
    back = backs[made.size - 1 - turn]
    back.id == move.id and after_moves(lineage, start, made[..turn]).get(move.id) == back.to
  }
}

pub proof fn undoing_in_reverse_restores(
  lineage: Lineage,
  start: [Comma],
  made: [Move],
  backs: [Move],
) {
  require start.size == lineage.count(), undoes_in_reverse(lineage, start, made, backs)
  claim after_moves(lineage, after_moves(lineage, start, made), backs) == start

  undoing_retraces(lineage, start, made, backs, made.size)
}

// `backs` moves each comma that `made` moved, once, to where it was at the start.
spec fn puts_each_back(start: [Comma], made: [Move], backs: [Move]) -> Bool {
  (every move in made { touches(backs, move.id) }) and every turn, back in backs {
    start.get(back.id) == back.to and not touches(backs[..turn], back.id)
  }
}

// This allows any order among copies that don't descend from one another.
pub proof fn putting_back_ancestors_first_restores(
  lineage: Lineage,
  start: [Comma],
  made: [Move],
  backs: [Move],
) {
  require start.size == lineage.count(), puts_each_back(start, made, backs)
  require is_ancestors_first(lineage, backs)

  spec now = after_moves(lineage, start, made)
  claim after_moves(lineage, now, backs) == start

  ancestors_first_reaches(lineage, now, start, backs)
}

// Whether the source of the copy `id`, if it has one, has its comma where it was at the start.
spec fn is_source_back(lineage: Lineage, start: [Comma], commas: [Comma], id: Int) -> Bool {
  source = lineage.sources.get(id) else return false
  id == 0 or commas.get(source) == start.get(source)
}

// This settles every other order. It works just when each comma is put back while its source's is
// where it began. Otherwise the source's return carries it off again.
pub proof fn putting_back_restores_just_when(
  lineage: Lineage,
  start: [Comma],
  made: [Move],
  backs: [Move],
) {
  require start.size == lineage.count(), puts_each_back(start, made, backs)

  spec now = after_moves(lineage, start, made)
  claim (after_moves(lineage, now, backs) == start) == every turn, back in backs {
    is_source_back(lineage, start, after_moves(lineage, now, backs[..turn]), back.id)
  }

  end = after_moves(lineage, now, backs)
  prove every turn, back in backs {
    has_changed_slip(lineage, end, start, back.id)
      != is_source_back(lineage, start, after_moves(lineage, now, backs[..turn]), back.id)
  } by {
    put_back_settles_slip(lineage, start, now, backs, turn)
  }

  prove every id in 0..start.size {
    if not touches(backs, id) { not has_changed_slip(lineage, end, start, id) }
  } by {
    moves_keep_slip(lineage, now, backs, id)
  }

  if every id in 0..start.size { not has_changed_slip(lineage, end, start, id) } {
    slips_settle_commas(lineage, end, start, start.size)
  }
}
