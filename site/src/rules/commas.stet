// Where the comma is in every copy, and what happens when one is moved.
//
// A clerk who slips puts the comma one or two places further on than he found it, going round from
// the last place to the first. He makes the same slip whatever he's given to copy. So when a comma
// is moved, it moves just as far in every descendant.
import ./lineage { Lineage }
import ./luck
import ./will { Comma }

const copies_for_each_slip = 24

table next(comma: Comma) -> Comma {
  :after_mary => :after_ann
  :after_ann  => :after_lee
  :after_lee  => :after_mary
}

type Slip = faithful | one_place | two_places

fn slip_between(from: Comma, to: Comma) -> Slip {
  if to == from { :faithful } else if to == next(from) { :one_place } else { :two_places }
}

fn slipped(comma: Comma, slip: Slip) -> Comma {
  match slip {
    :faithful => comma
    :one_place => next(comma)
    :two_places => next(next(comma))
  }
}

// The commas as the clerks left them.
pub fn as_copied(lineage: Lineage, seed: Int) -> List<Comma> {
  var commas: List<Comma> = [:after_lee]
  for id in 1..lineage.count() {
    slip: Slip = match luck.below(id, seed, 2 * copies_for_each_slip) {
      0 => :one_place
      1 => :two_places
      else => :faithful
    }

    commas.push(slipped(commas[lineage.sources[id]], slip))
  }

  commas
}

// Puts the comma of the copy `id` at the place `to`.
pub data Move { id: Int, to: Comma }

pub fn moved(lineage: Lineage, commas: [Comma], move: Move) -> List<Comma> {
  require commas.size == lineage.count(), 0 <= move.id < commas.size
  claim result.size == commas.size and result[move.id] == move.to

  // A copy changes if it's in the line of one whose comma really moved, and never otherwise.
  claim every id in 0..commas.size {
    (result[id] != commas[id]) == (lineage.is_in_line(id, move.id) and move.to != commas[move.id])
  }

  slip = slip_between(commas[move.id], move.to)
  line = lineage.line_of(move.id)
  List.filled_by(commas.size, id => if line[id] { slipped(commas[id], slip) } else { commas[id] })
}

pub proof fn moving_back_restores(lineage: Lineage, commas: [Comma], move: Move) {
  require commas.size == lineage.count(), 0 <= move.id < commas.size

  spec back = Move { id: move.id, to: commas[move.id] }
  claim moved(lineage, moved(lineage, commas, move), back) == commas
}

// A move doesn't change any other clerk's work. A faithful copy stays faithful to its source.
pub proof fn other_slips_stay(lineage: Lineage, commas: [Comma], move: Move, id: Int) {
  require commas.size == lineage.count(), 0 <= move.id < commas.size
  require 0 < id < commas.size, id != move.id

  spec after = moved(lineage, commas, move)
  spec source = lineage.sources[id]
  claim slip_between(after[source], after[id]) == slip_between(commas[source], commas[id])
}

// The fewest moves that turn `from` into `to`, in the order to make them.
pub fn moves_between(lineage: Lineage, from: [Comma], to: [Comma]) -> List<Move> {
  var moves = List<Move>()
  for id, source in lineage.sources {
    inherited = if id == 0 { Slip.faithful } else { slip_between(from[source], to[source]) }
    if slip_between(from[id], to[id]) != inherited { moves.push(Move { id, to: to[id] }) }
  }

  moves
}
