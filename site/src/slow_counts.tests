// What the filters and the search count, worked out from the films' scenes. It's kept apart from
// the code's way on purpose.
import ./rules/fate { fate_of }
import ./rules/people
import ./rules/story { Scene }
import ./rules/will { Comma }

// Counts the slow way, by going through the scenes of every film.
pub fn films_where(all: [Comma], is_wanted: fn([Scene]) -> Bool) -> Text {
  var count = 0
  for id, comma in all {
    if is_wanted(story.scenes(fate_of(id, comma))) { count += 1 }
  }

  count.with_commas()
}

pub fn saves_the_tree(film: [Scene]) -> Bool { film.any(scene => scene is :pear_saved(_)) }

pub fn houses_a_relative(film: [Scene]) -> Bool {
  people.family.any(who => film.has(:room_given(who)) or film.has(:rose_takes_in(who)))
}
