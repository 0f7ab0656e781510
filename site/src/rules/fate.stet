// What becomes of one farm. A fate depends only on which copy it is and where its comma lies.
//
// The weather and the strangers belong to the copy, and come whoever inherits. What's done about
// them depends on who is at home.
import ./luck
import ./people { Person }
import ./will { Comma, inherits, is_left_out }

pub type Venture = sheep | geese | bees | windmill | racehorse | tower
pub type Romance = wedding | refusal | voyage
pub type Peril = storm | frost | fire | debt
pub type Homecoming = welcomed | turned_away | too_proud

pub type Fate {
  pub readonly id: Int,
  pub readonly comma: Comma,
  pub readonly steward: Person,  // The heir who runs the farm while Rose is small.
  pub readonly venture: Venture,
  pub readonly prospers: Bool,
  pub readonly wanderer: Person,  // Someone left out, who writes home and at last comes back.
  pub readonly lodger: Person?,   // Someone else left out, whom the steward houses.
  pub readonly romance: Romance,
  pub readonly peril: Peril,       // What threatens the pear tree.
  pub readonly rescuer: Person?,   // Who saves it.
  pub readonly stranger: Person?,  // Whom Rose takes in during the war.
  pub readonly steward_dies: Bool,
  pub readonly homecoming: Homecoming,
  pub readonly replants: Bool,  // Whether Rose would replace a lost pear tree.
}
  // Only an heir runs the farm or saves its tree, and only someone left out has to ask for a room.
  claim inherits(@comma, @steward) and @steward != :rose
  claim if @rescuer is some(rescuer) { inherits(@comma, rescuer) }
  claim is_left_out(@comma, @wanderer)
  claim if @lodger is some(lodger) { is_left_out(@comma, lodger) and lodger != @wanderer }
  claim if @stranger is some(stranger) { not stranger.is_family and people.guests.has(stranger) }

  // It's the steward who turns someone away, and never from the grave.
  claim not (@steward_dies and @homecoming == :turned_away)

// Each number is a chance in a hundred.
data Temper { ventures: (Venture, Venture), thrift: Int, kindness: Int }

table temper(person: Person) -> Temper {
  :mary     => Temper { ventures: (:sheep, :geese), thrift: 75, kindness: 15 }
  :mary_ann => Temper { ventures: (:bees, :geese), thrift: 55, kindness: 55 }
  :ann_lee  => Temper { ventures: (:windmill, :bees), thrift: 60, kindness: 30 }
  :lee      => Temper { ventures: (:racehorse, :sheep), thrift: 30, kindness: 45 }
  else      => Temper { ventures: (:tower, :racehorse), thrift: 45, kindness: 12 }
}

// The chance in a hundred that this heir saves the pear tree from this peril.
table knack(heir: Person, peril: Peril) -> Int {
  :mary         | :debt           => 80
  :mary_ann     | :frost          => 85
  :ann_lee      | :storm          => 85
  :lee          | :fire           => 80
  :mary_ann_lee | :debt or :frost => 55
  :rose         | _               => 25
  _             | _               => 0
}

type Question =
  | steward
  | venture
  | thrift
  | wanderer
  | lodger
  | kindness
  | romance
  | peril
  | knack
  | stranger
  | death
  | homecoming
  | replanting

// Each copy has one seed for its weather, and one for each way that it can be read.
type Dice { seed: Int }

fn Dice.of_weather(id: Int) -> Dice { Dice { seed: id * 4 } }
fn Dice.of_household(id: Int, comma: Comma) -> Dice { Dice { seed: id * 4 + 1 + Int(comma) } }

fn Dice.roll(self, question: Question, sides: Int) -> Int {
  require sides > 0
  claim 0 <= result < sides

  luck.below(@seed, Int(question), sides)
}

fn Dice.chance(self, question: Question, in_a_hundred: Int) -> Bool {
  @roll(question, 100) < in_a_hundred
}

// These are worked out once, since a hundred thousand fates are told at each move of a comma.
const heirs_by_comma: List<List<Person>> = Comma.all.map(comma => will.heirs(comma))
const left_out_by_comma: List<List<Person>> = Comma.all.map(comma => will.left_out(comma))
const natural_perils: List<Peril> = [:storm, :frost, :fire]

const strangers: List<Person> = [
  :soldier, :soldier, :foundling, :foundling, :lacemaker, :lacemaker, :clerk,
]

pub fn fate_of(id: Int, comma: Comma) -> Fate {
  claim result.id == id and result.comma == comma

  weather = Dice.of_weather(id)
  dice = Dice.of_household(id, comma)
  steward = choose_steward(dice, comma)
  Temper { ventures, thrift, kindness } = temper(steward)
  prospers = dice.chance(:thrift, thrift)
  (wanderer, relative) = choose_left_out(dice, comma)
  is_in_debt = not prospers and weather.chance(:thrift, 50)
  peril: Peril = if is_in_debt { :debt } else { natural_perils[weather.roll(:peril, 3)] }
  steward_dies = dice.chance(:death, 50)

  Fate {
    id,
    comma,
    steward,
    venture: if dice.chance(:venture, 60) { ventures.0 } else { ventures.1 },
    prospers,
    wanderer,
    lodger: if dice.chance(:kindness, kindness) { relative } else { none },
    romance: Romance.all[dice.roll(:romance, 3)],
    peril,
    rescuer: choose_rescuer(dice, comma, peril),
    stranger: strangers.get(weather.roll(:stranger, 2 * strangers.size)),
    steward_dies,
    homecoming: choose_homecoming(dice.roll(:homecoming, 100) - kindness / 2, steward_dies),
    replants: dice.chance(:replanting, 60),
  }
}

// Rose is the last of the heirs, and is too young.
fn choose_steward(dice: Dice, comma: Comma) -> Person {
  heirs = heirs_by_comma[Int(comma)]
  heirs[dice.roll(:steward, heirs.size - 1)]
}

// Returns two different people.
fn choose_left_out(dice: Dice, comma: Comma) -> (Person, Person) {
  people = left_out_by_comma[Int(comma)]
  first = dice.roll(:wanderer, people.size)
  second = (first + 1 + dice.roll(:lodger, people.size - 1)) % people.size
  (people[first], people[second])
}

fn choose_rescuer(dice: Dice, comma: Comma, peril: Peril) -> Person? {
  heirs_by_comma[Int(comma)].first_where(heir => dice.chance(:knack, knack(heir, peril)))
}

// Rose never turns anyone away, so that can only happen while the steward lives.
table choose_homecoming(coldness: Int, steward_has_died: Bool) -> Homecoming {
  ..=19 | _     => :welcomed
  ..=44 | true  => :welcomed
  ..=59 | false => :turned_away
  _     | _     => :too_proud
}
