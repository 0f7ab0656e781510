// Filters. They read each farm's fate, which is quick, and are proved to agree with its film.
import ./fate { Fate, fate_of }
import ./people { Person }
import ./story { Scene, scenes }
import ./will { Comma, inherits, is_left_out }

// Something that a person hopes to see in a film.
pub type Wish =
  | reading(comma: Comma)
  | pear_survived
  | room_for_the_left_out
  | turned_away
  | prospered
  | rose_took_in(guest: Person)

pub fn fates_of(commas: [Comma]) -> List<Fate> {
  claim result.size == commas.size
  claim every id in 0..commas.size { result[id] == fate_of(id, commas[id]) }

  List.filled_by(commas.size, id => fate_of(id, commas[id]))
}

// What someone who watched these scenes would say had happened.
pub spec fn is_seen(wish: Wish, comma: Comma, film: [Scene]) -> Bool {
  match wish {
    :reading(wanted) => comma == wanted
    :pear_survived => not film.has(:pear_lost)
    :room_for_the_left_out => any guest: Person {
      is_left_out(comma, guest)
        and (film.has(:room_given(guest)) or film.has(:rose_takes_in(guest)))
    }
    :turned_away => film.has(:turned_away)
    :prospered => film.has(:success)
    :rose_took_in(guest) => film.has(:rose_takes_in(guest))
  }
}

fn grants(fate: Fate, wish: Wish) -> Bool {
  claim result == is_seen(wish, fate.comma, scenes(fate))

  // These name the guests whom the film shows being given a room.
  prove if fate.lodger is some(lodger) { scenes(fate).has(:room_given(lodger)) }
  prove if fate.homecoming == :welcomed { scenes(fate).has(:rose_takes_in(fate.wanderer)) }

  match wish {
    :reading(comma) => fate.comma == comma
    :pear_survived => fate.rescuer is not none
    :room_for_the_left_out => fate.lodger is not none or fate.homecoming == :welcomed
    :turned_away => fate.homecoming == :turned_away
    :prospered => fate.prospers
    :rose_took_in(guest) =>
      fate.stranger == guest or (fate.homecoming == :welcomed and fate.wanderer == guest)
  }
}

// A farm passes a filter if it grants all of the wishes.
pub data Filter { wishes: List<Wish> = [] }

pub fn Filter.passes(self, fate: Fate) -> Bool {
  claim result == every wish in @wishes { is_seen(wish, fate.comma, scenes(fate)) }

  @wishes.all(wish => grants(fate, wish))
}

pub fn Filter.count(self, fates: [Fate]) -> Int {
  claim result
    == fates.count(fate => every wish in @wishes { is_seen(wish, fate.comma, scenes(fate)) })

  fates.count(fate => @passes(fate))
}

// How many steps lead from one of `size` farms to another, going round. It's a full turn to itself.
spec fn steps_round(from: Int, to: Int, size: Int) -> Int {
  if from < to { to - from } else { to - from + size }
}

// The next farm after `id` that passes, going round to the first when there are no more.
pub fn Filter.next_after(self, id: Int, fates: [Fate]) -> Int? {
  require 0 <= id < fates.size
  claim if result is some(found) { 0 <= found < fates.size and @passes(fates[found]) }
  claim if result is none {
    every other in 0..fates.size { not @passes(fates[other]) }
  }

  // It skips none that passes, so it offers them all before it comes back to one.
  claim if result is some(found) {
    every other in 0..fates.size {
      if @passes(fates[other]) {
        steps_round(id, found, fates.size) <= steps_round(id, other, fates.size)
      }
    }
  }

  for later in id + 1..fates.size {
    if @passes(fates[later]) { return later }
  }

  for earlier in 0..=id {
    if @passes(fates[earlier]) { return earlier }
  }

  none
}

// A filter asks for at most one reading and one guest.
table replaces(newer: Wish, older: Wish) -> Bool {
  :reading(_)      | :reading(_)      => true
  :rose_took_in(_) | :rose_took_in(_) => true
  _                | _                => newer == older
}

spec fn are_rivals(one: Wish, other: Wish) -> Bool {
  (one is :reading(_) and other is :reading(_))
    or (one is :rose_took_in(_) and other is :rose_took_in(_))
}

pub fn Filter.adding(self, wish: Wish) -> Filter {
  claim every other: Wish {
    result.wishes.has(other)
      == (other == wish or (@wishes.has(other) and not are_rivals(wish, other)))
  }

  Filter { wishes: @wishes.filter(older => not replaces(wish, older)) + [wish] }
}

// The number beside a choice or a guest. It heeds every wish that would still be on.
pub fn Filter.count_with(self, wish: Wish, fates: [Fate]) -> Int {
  claim result == fates.count(
    fate => is_seen(wish, fate.comma, scenes(fate)) and every other in @wishes {
      are_rivals(wish, other) or is_seen(other, fate.comma, scenes(fate))
    }
  )

  @adding(wish).count(fates)
}

pub fn Filter.toggling(self, wish: Wish) -> Filter {
  claim if @wishes.has(wish) {
    every other: Wish {
      result.wishes.has(other) == (other != wish and @wishes.has(other))
    }
  } else {
    result == @adding(wish)
  }

  if @wishes.has(wish) {
    Filter { wishes: @wishes.filter(other => other != wish) }
  } else {
    @adding(wish)
  }
}

// No film has an heir come to the door as a beggar, and so none has Rose do it.
pub proof fn heirs_never_ask_for_a_room(fate: Fate, heir: Person) {
  require inherits(fate.comma, heir)
  claim not scenes(fate).has(:room_given(heir)) and not scenes(fate).has(:rose_takes_in(heir))
}

pub proof fn every_guest_of_rose_can_be_searched_for(fate: Fate, guest: Person) {
  claim if scenes(fate).has(:rose_takes_in(guest)) { people.guests.has(guest) }
}
