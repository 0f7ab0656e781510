// What a move of a comma would do, worked out without making it.
import ./census { Filter, Wish, fates_of, is_seen }
import ./commas as punctuation { Move, moved }
import ./fate { Fate, fate_of }
import ./lineage { Lineage }
import ./story { scenes }
import ./will { Comma }

// How many farms would gain something, and how many would lose it.
pub data Tally { gained: Int, lost: Int }

// `lit` is about the farms that pass the filter, and is none if that asks for nothing.
pub data Forecast {
  lamp_count: Int,
  pear_survived: Tally,
  room_given: Tally,
  turned_away: Tally,
  prospered: Tally,
  lit: Tally?,
}

// The fates that a move would bring about. Those that it leaves alone aren't told again.
pub fn fates_after(lineage: Lineage, commas: [Comma], fates: [Fate], move: Move) -> List<Fate> {
  require commas.size == lineage.count(), fates.size == commas.size, 0 <= move.id < commas.size
  claim if fates == fates_of(commas) { result == fates_of(moved(lineage, commas, move)) }

  after = moved(lineage, commas, move)
  List.filled_by(fates.size, id => if after[id] == commas[id] {
    fates[id]
  } else {
    fate_of(id, after[id])
  })
}

pub fn between(before: [Fate], after: [Fate], filter: Filter) -> Forecast {
  require before.size == after.size

  // It's what someone would find who watched every film, made the move, and watched them again.
  claim result.lamp_count
    == range_list(0, before.size).count(id => before.get(id)?.comma != after.get(id)?.comma)
  claim is_borne_out(result.pear_survived, [:pear_survived], before, after)
  claim is_borne_out(result.room_given, [:room_for_the_left_out], before, after)
  claim is_borne_out(result.turned_away, [:turned_away], before, after)
  claim is_borne_out(result.prospered, [:prospered], before, after)
  claim (result.lit is none) == filter.wishes.is_empty()
  claim if result.lit is some(lit) { is_borne_out(lit, filter.wishes, before, after) }

  var lamp_count = 0
  for id, fate in before {
    if fate.comma != after[id].comma { lamp_count += 1 }
  }

  Forecast {
    lamp_count,
    pear_survived: tally(Filter { wishes: [:pear_survived] }, before, after),
    room_given: tally(Filter { wishes: [:room_for_the_left_out] }, before, after),
    turned_away: tally(Filter { wishes: [:turned_away] }, before, after),
    prospered: tally(Filter { wishes: [:prospered] }, before, after),
    lit: if filter.wishes.is_empty() { none } else { tally(filter, before, after) },
  }
}

// Whether a farm's film shows all of these things.
spec fn shows(wishes: [Wish], fates: [Fate], id: Int) -> Bool {
  fate = fates.get(id) else return false
  every wish in wishes { is_seen(wish, fate.comma, scenes(fate)) }
}

// How many of the first `size` farms show them with the second fates, and not with the first.
spec fn gainers(wishes: [Wish], from: [Fate], to: [Fate], size: Int) -> Int {
  range_list(0, size).count(id => not shows(wishes, from, id) and shows(wishes, to, id))
}

spec fn is_borne_out(told: Tally, wishes: [Wish], before: [Fate], after: [Fate]) -> Bool {
  told.gained == gainers(wishes, before, after, before.size)
    and told.lost == gainers(wishes, after, before, before.size)
}

fn tally(filter: Filter, before: [Fate], after: [Fate]) -> Tally {
  require before.size == after.size
  claim is_borne_out(result, filter.wishes, before, after)

  // It never disagrees with the side panel, whose count changes by just the difference.
  claim filter.count(after) == filter.count(before) + result.gained - result.lost

  var gained = 0, lost = 0
  for id, fate in before {
    invariant gained == gainers(filter.wishes, before, after, id)
    invariant lost == gainers(filter.wishes, after, before, id)
    invariant after[..id].count(done => filter.passes(done))
      == before[..id].count(done => filter.passes(done)) + gained - lost

    (did_pass, will_pass) = (filter.passes(fate), filter.passes(after[id]))
    if will_pass and not did_pass { gained += 1 }
    if did_pass and not will_pass { lost += 1 }
  }

  Tally { gained, lost }
}
