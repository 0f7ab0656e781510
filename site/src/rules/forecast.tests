import ../clerks

fn of_move(lineage: Lineage, commas: [Comma], move: Move, filter: Filter) -> Forecast {
  fates = fates_of(commas)
  between(fates, fates_after(lineage, commas, fates, move), filter)
}

fn as_clerks_left(move: Move, wishes: List<Wish> = []) -> Forecast {
  copies = clerks.as_copied()
  of_move(copies.lineage, copies.commas, move, Filter { wishes })
}

test "the move at No. 7 that seems to save 1,678 pear trees saves 10,151, and fells 8,473" {
  expect as_clerks_left(Move { id: 6, to: :after_ann }) == Forecast {
    lamp_count: 36_000,
    pear_survived: Tally { gained: 10_151, lost: 8_473 },
    room_given: Tally { gained: 11_638, lost: 6_775 },
    turned_away: Tally { gained: 5_731, lost: 5_773 },
    prospered: Tally { gained: 8_146, lost: 9_867 },
    lit: none,
  }
}

test "a filter adds the farms lit and dimmed, and changes nothing else" {
  move = Move { id: 6, to: :after_mary }
  expect as_clerks_left(move, wishes: [:pear_survived, :rose_took_in(:lee)])
    == Forecast { ..as_clerks_left(move), lit: Tally { gained: 1_627, lost: 1_538 } }
}

test "after any moves, a count changes by what was forecast, and the way back is the opposite" (
  sources: List<u8>,
  steps: List<(u8, Comma)>,
  wish: Wish,
) {
  var lineage = Lineage()
  for source in sources { _ = lineage.add_copy_of(Int(source) % lineage.count()) }

  filter = Filter { wishes: [wish] }
  var now = punctuation.as_copied(lineage, 1)
  for (number, to) in steps {
    id = Int(number) % lineage.count()
    after = moved(lineage, now, Move { id, to })
    Tally { gained, lost } =
      of_move(lineage, now, Move { id, to }, filter).lit else panic("a filter is on")
    expect filter.count(fates_of(after)) == filter.count(fates_of(now)) + gained - lost
    expect of_move(lineage, after, Move { id, to: now[id] }, filter).lit
      == Tally { gained: lost, lost: gained }
    now = after
  }
}
