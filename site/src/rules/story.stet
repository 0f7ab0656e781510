// A farm's forty years as a list of scenes. The film plays this list, and nothing else.
import ./fate { Fate }
import ./luck
import ./people { Person }
import ./will

pub const first_year = 1888
pub const last_year = first_year + 40

pub type Scene =
  | reading
  | parting
  | venture
  | letter
  | success
  | failure
  | room_given(guest: Person)
  | courtship
  | peril
  | pear_saved(rescuer: Person)
  | pear_lost
  | war
  | rose_takes_in(guest: Person)
  | funeral
  | dance
  | knock
  | turned_away
  | too_proud
  | replanting
  | finale

pub fn scenes(fate: Fate) -> List<Scene> {
  var story: List<Scene> = [:reading, :parting, :venture, :letter]
  story.push(if fate.prospers { :success } else { :failure })
  if fate.lodger is some(lodger) { story.push(:room_given(lodger)) }
  story.push(:courtship)
  story.push(:peril)
  story.push(if fate.rescuer is some(rescuer) { :pear_saved(rescuer) } else { :pear_lost })
  story.push(:war)
  if fate.stranger is some(stranger) { story.push(:rose_takes_in(stranger)) }
  story.push(if fate.steward_dies { :funeral } else { :dance })
  story.push(:knock)
  story.push(match fate.homecoming {
    :welcomed => :rose_takes_in(fate.wanderer)
    :turned_away => :turned_away
    :too_proud => :too_proud
  })

  if fate.rescuer is none and fate.replants { story.push(:replanting) }
  story.push(:finale)
  story
}

// Scenes that share a year here happen on the same night.
table earliest_year(scene: Scene) -> Int {
  :reading or :parting                   => first_year
  :venture                               => 1890
  :letter                                => 1893
  :success or :failure                   => 1896
  :room_given(_)                         => 1900
  :courtship                             => 1904
  :peril or :pear_saved(_) or :pear_lost => 1909
  :war                                   => 1914
  :rose_takes_in(guest)                  => if guest.is_family { 1922 } else { 1916 }
  :funeral or :dance                     => 1919
  :knock or :turned_away or :too_proud   => 1922
  :replanting                            => 1925
  :finale                                => last_year
}

pub fn year(fate: Fate, scene: Scene) -> Int {
  earliest = earliest_year(scene)
  is_fixed = scene is :reading | :parting | :war | :finale
  if is_fixed { earliest } else { earliest + luck.below(fate.id, earliest, 3) }
}

pub type PearTree = standing | stump | sapling

// The farm as it can be seen from the lane. Each heir has a lamp, and so does each guest.
pub data Homestead {
  heirs: List<Person>,
  guests: List<Person> = [],
  pear_tree: PearTree = :standing,
  has_venture: Bool = false,
  has_grave: Bool = false,
}

pub fn homestead_after(fate: Fate, played: [Scene]) -> Homestead {
  // Nothing that happens in a story changes who inherited.
  claim every person: Person {
    result.heirs.has(person) == will.inherits(fate.comma, person)
  }

  var homestead = Homestead { heirs: will.heirs(fate.comma) }
  for scene in played {
    match scene {
      :venture => homestead.has_venture = true
      :failure => homestead.has_venture = false
      :room_given(guest) | :rose_takes_in(guest) => homestead.guests.push(guest)
      :pear_lost => homestead.pear_tree = :stump
      :replanting => homestead.pear_tree = :sapling
      :funeral => homestead.has_grave = true
      else => {}
    }
  }

  homestead
}
