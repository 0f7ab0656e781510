// The proofs about several moves rest on two facts. A move changes the slip of just one copy, and
// the slips of all the copies settle where every comma is.
part of commas

// How a copy differs from its source. The first copy is compared with the will itself.
spec fn slip_of(lineage: Lineage, commas: [Comma], id: Int) -> Slip {
  if not (0 <= id < commas.size and commas.size == lineage.count()) { return :faithful }
  slip_between(if id == 0 { :after_lee } else { commas[lineage.sources[id]] }, commas[id])
}

spec fn has_changed_slip(lineage: Lineage, from: [Comma], to: [Comma], id: Int) -> Bool {
  slip_of(lineage, from, id) != slip_of(lineage, to, id)
}

spec fn changed_slips(lineage: Lineage, from: [Comma], to: [Comma]) -> Int {
  range_list(0, lineage.count()).count(id => has_changed_slip(lineage, from, to, id))
}

proof fn moves_keep_slip(lineage: Lineage, commas: [Comma], moves: [Move], id: Int) {
  require commas.size == lineage.count(), not touches(moves, id)
  claim slip_of(lineage, after_moves(lineage, commas, moves), id) == slip_of(lineage, commas, id)

  if moves.last() is some(last) {
    earlier = moves[..moves.size - 1]
    moves_keep_slip(lineage, commas, earlier, id)
  }
}

proof fn each_move_changes_one_slip(lineage: Lineage, from: [Comma], moves: [Move]) {
  require from.size == lineage.count(), are_within(lineage, moves)
  claim changed_slips(lineage, from, after_moves(lineage, from, moves)) <= moves.size

  if moves.last() is some(last) {
    earlier = moves[..moves.size - 1]
    before = after_moves(lineage, from, earlier)
    after = after_moves(lineage, from, moves)
    each_move_changes_one_slip(lineage, from, earlier)
    prove every id in 0..lineage.count() {
      if id != last.id { slip_of(lineage, after, id) == slip_of(lineage, before, id) }
    }

    count_differs_at(
      range_list(0, lineage.count()),
      last.id,
      id => has_changed_slip(lineage, from, before, id),
      id => has_changed_slip(lineage, from, after, id),
    )
  }
}

// When ancestors come first, no move disturbs a comma that an earlier one has placed.
proof fn placed_commas_stay(lineage: Lineage, from: [Comma], moves: [Move], turn: Int) {
  require from.size == lineage.count(), are_within(lineage, moves)
  require is_ancestors_first(lineage, moves), 0 <= turn < moves.size
  claim after_moves(lineage, from, moves)[moves[turn].id] == moves[turn].to

  if turn < moves.size - 1 {
    placed_commas_stay(lineage, from, moves[..moves.size - 1], turn)
  }
}

// A copy whose slip is unchanged has the same comma if its source does.
proof fn slips_settle_commas(lineage: Lineage, one: [Comma], other: [Comma], size: Int) {
  require one.size == lineage.count(), other.size == lineage.count(), 0 <= size <= one.size
  require every id in 0..one.size {
    one[id] == other[id] or not has_changed_slip(lineage, one, other, id)
  }

  decreases size
  claim every id in 0..size { one[id] == other[id] }

  if size > 0 { slips_settle_commas(lineage, one, other, size - 1) }
}

proof fn ancestors_first_reaches(lineage: Lineage, from: [Comma], to: [Comma], moves: [Move]) {
  require from.size == lineage.count(), to.size == lineage.count(), are_within(lineage, moves)
  require is_ancestors_first(lineage, moves), every move in moves { move.to == to[move.id] }
  require every id in 0..to.size {
    touches(moves, id) or not has_changed_slip(lineage, from, to, id)
  }

  claim after_moves(lineage, from, moves) == to

  reached = after_moves(lineage, from, moves)
  prove every id in 0..to.size {
    reached[id] == to[id] or not has_changed_slip(lineage, reached, to, id)
  } by {
    if moves.find_where(move => move.id == id) is some(turn) {
      placed_commas_stay(lineage, from, moves, turn)
    } else {
      moves_keep_slip(lineage, from, moves, id)
    }
  }

  slips_settle_commas(lineage, reached, to, to.size)
}

proof fn undoing_retraces(
  lineage: Lineage,
  start: [Comma],
  made: [Move],
  backs: [Move],
  undone: Int,
) {
  require start.size == lineage.count(), undoes_in_reverse(lineage, start, made, backs)
  require 0 <= undone <= made.size
  decreases undone
  claim after_moves(lineage, after_moves(lineage, start, made), backs[..undone])
    == after_moves(lineage, start, made[..made.size - undone])

  if undone > 0 { undoing_retraces(lineage, start, made, backs, undone - 1) }
}

// Whether a copy gets its old slip is settled at the turn when it's put back.
proof fn put_back_settles_slip(
  lineage: Lineage,
  start: [Comma],
  now: [Comma],
  backs: [Move],
  turn: Int,
) {
  require start.size == lineage.count(), now.size == lineage.count()
  require puts_each_back(start, [], backs), 0 <= turn < backs.size
  claim has_changed_slip(lineage, after_moves(lineage, now, backs), start, backs[turn].id)
    != is_source_back(lineage, start, after_moves(lineage, now, backs[..turn]), backs[turn].id)

  if turn < backs.size - 1 {
    earlier = backs[..backs.size - 1]
    put_back_settles_slip(lineage, start, now, earlier, turn)
  }
}
