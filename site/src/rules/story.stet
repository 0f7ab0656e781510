// A farm's forty years as a list of scenes. The film plays this list, and nothing else.
import ./fate { Fate }
import ./luck
import ./people { Person }
import ./will

pub const first_year = 1888
pub const last_year = first_year + 40

pub type Scene =
  | reading
  | parting
  | venture
  | letter
  | success
  | failure
  | room_given(guest: Person)
  | courtship
  | peril
  | pear_saved(rescuer: Person)
  | pear_lost
  | war
  | rose_takes_in(guest: Person)
  | funeral
  | dance
  | knock
  | turned_away
  | too_proud
  | replanting
  | finale

pub fn scenes(fate: Fate) -> List<Scene> { childhood(fate) + middle_years(fate) + late_years(fate) }

fn childhood(fate: Fate) -> List<Scene> {
  claim every guest: Person { result.has(:room_given(guest)) == (fate.lodger == guest) }

  fortune: Scene = if fate.prospers { :success } else { :failure }
  var act: List<Scene> = [:reading, :parting, :venture, :letter, fortune]
  if fate.lodger is some(lodger) { act.push(:room_given(lodger)) }
  act
}

fn middle_years(fate: Fate) -> List<Scene> {
  claim every guest: Person {
    result.has(:rose_takes_in(guest)) == (fate.stranger == guest)
  }

  outcome: Scene = if fate.rescuer is some(rescuer) { :pear_saved(rescuer) } else { :pear_lost }
  var act: List<Scene> = [:courtship, :peril, outcome, :war]
  if fate.stranger is some(stranger) { act.push(:rose_takes_in(stranger)) }
  act
}

fn late_years(fate: Fate) -> List<Scene> {
  answer: Scene = match fate.homecoming {
    :welcomed => :rose_takes_in(fate.wanderer)
    :turned_away => :turned_away
    :too_proud => :too_proud
  }

  var act: List<Scene> = [if fate.steward_dies { :funeral } else { :dance }, :knock, answer]
  if fate.rescuer is none and fate.replants { act.push(:replanting) }
  act.push(:finale)
  act
}

// The parts of a story, in order. Scenes that stand in for one another are one part.
pub type Part =
  | reading
  | parting
  | venture
  | letter
  | fortune
  | lodger
  | courtship
  | peril
  | pear_tree
  | war
  | stranger
  | gathering
  | knock
  | answer
  | replanting
  | finale

pub table Scene.part(self) -> Part {
  :reading                     => :reading
  :parting                     => :parting
  :venture                     => :venture
  :letter                      => :letter
  :success or :failure         => :fortune
  :room_given(_)               => :lodger
  :courtship                   => :courtship
  :peril                       => :peril
  :pear_saved(_) or :pear_lost => :pear_tree
  :war                         => :war
  :rose_takes_in(guest)        => if guest.is_family { :answer } else { :stranger }
  :funeral or :dance           => :gathering
  :knock                       => :knock
  :turned_away or :too_proud   => :answer
  :replanting                  => :replanting
  :finale                      => :finale
}

// No story has a part twice, or out of turn.
pub proof fn parts_come_in_order(fate: Fate) {
  spec film = scenes(fate)
  claim film.first() == :reading and film.last() == :finale
  claim every later in 0..film.size {
    every earlier in 0..later { Int(film[earlier].part()) < Int(film[later].part()) }
  }
}

// Parts that share a year here happen on the same night.
table earliest_year(part: Part) -> Int {
  :reading or :parting => first_year
  :venture             => 1890
  :letter              => 1893
  :fortune             => 1896
  :lodger              => 1900
  :courtship           => 1904
  :peril or :pear_tree => 1909
  :war                 => 1914
  :stranger            => 1916
  :gathering           => 1919
  :knock or :answer    => 1922
  :replanting          => 1925
  :finale              => last_year
}

// A part comes in the same year in each of a copy's lives.
pub fn Part.year_at(self, id: Int) -> Int {
  earliest = earliest_year(self)
  is_fixed = self is :reading | :parting | :war | :finale
  if is_fixed { earliest } else { earliest + luck.below(id, earliest, 3) }
}

pub fn year(fate: Fate, scene: Scene) -> Int { scene.part().year_at(fate.id) }

pub type PearTree = standing | stump | sapling

// The farm as it can be seen from the lane. Each heir has a lamp, and so does each guest.
pub data Homestead {
  heirs: List<Person>,
  guests: List<Person> = [],
  pear_tree: PearTree = :standing,
  has_venture: Bool = false,
  has_grave: Bool = false,
}

// Those whom these scenes give a room, in the order that they came.
pub spec fn guests_in(played: [Scene]) -> [Person] {
  played.flat_map(scene => match scene {
    :room_given(guest) | :rose_takes_in(guest) => [guest]
    else => []
  })
}

pub fn homestead_after(fate: Fate, played: [Scene]) -> Homestead {
  // Nothing that happens in a story changes who inherited.
  claim every person: Person {
    result.heirs.has(person) == will.inherits(fate.comma, person)
  }

  claim result.guests == guests_in(played)

  // The tree is as the last scene about it left it.
  claim result.pear_tree == match played.filter(scene => scene is :pear_lost | :replanting).last() {
    none => PearTree.standing
    some(:pear_lost) => :stump
    else => :sapling
  }

  var homestead = Homestead { heirs: will.heirs(fate.comma) }
  for scene in played {
    match scene {
      :venture => homestead.has_venture = true
      :failure => homestead.has_venture = false
      :room_given(guest) | :rose_takes_in(guest) => homestead.guests.push(guest)
      :pear_lost => homestead.pear_tree = :stump
      :replanting => homestead.pear_tree = :sapling
      :funeral => homestead.has_grave = true
      else => {}
    }
  }

  homestead
}

// The farm in 1928, as its cameo shows it and its last card tells of it.
pub fn ending(fate: Fate) -> Homestead {
  spec film = scenes(fate)
  claim every person: Person {
    result.heirs.has(person) == will.inherits(fate.comma, person)
  }

  claim result.guests == guests_in(film)
  claim (result.pear_tree == :standing) == not film.has(:pear_lost)
  claim (result.pear_tree == :sapling) == film.has(:replanting)

  homestead_after(fate, scenes(fate))
}
