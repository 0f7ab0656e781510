// Directs each scene: who stands where, and what the camera sees. `time` runs from 0 to 1.
import ../easing { ease, ramp }
import ../rules/fate { Fate, Peril }
import ../rules/people { Person }
import ../rules/story { Homestead, Scene }
import ../rules/will
import ./actors { Actor, Prop, standing, walking }

// This is when a scene leaves its mark on the farm, as when a guest's lamp is lit.
pub const turning_point = 0.75

// Places along the ground. Anyone who is indoors is hidden by the house.
const away = -760.0
const doorstep = -25.0
const indoors = 50.0
pub const grave = -520.0

pub table Framing | x: F64 | zoom: F64 {
  wide            | 0.0    | 1.0
  yard            | -130.0 | 1.4
  tree            | -160.0 | 1.5
  lane            | -330.0 | 1.7
  paddock         | 430.0  | 1.6
}

pub data Shot {
  framing: Framing,
  cast: List<Actor>,
  daylight: F64 = 1.0,
  tree_lean: F64 = 0.0,
  weather_strength: F64 = 1.0,
}

pub fn shot(fate: Fate, scene: Scene, time: F64) -> Shot {
  match scene {
    :reading => reading(fate, time)
    :parting => parting(fate, time)
    :venture => in_the_paddock(standing(fate.steward, 362.0).talking(time), standing(:rose, 306.0))
    :success => in_the_paddock(
      standing(fate.steward, 362.0).dancing(time),
      standing(:rose, 306.0).dancing(time),
    )
    :failure => in_the_paddock(
      standing(fate.steward, 362.0).reaching(2.4 - 2.2 * ease(time, 0.5, 0.9)).leaning(0.15 * time),
      standing(:rose, 306.0).waving(time),
    )
    :letter => letter(time)
    :room_given(guest) => welcome(fate.steward, guest, time)
    :courtship => courtship(fate, time)
    :peril => peril(fate.peril, time)
    :pear_saved(rescuer) => rescue(fate.peril, rescuer, time)
    :pear_lost => loss(fate.peril, time)
    :war => war(time)
    :rose_takes_in(guest) => welcome(:rose, guest, time)
    :funeral => funeral(fate, time)
    :dance => dance(fate, time)
    :knock => at_night([walking(fate.wanderer, -600.0, -290.0, time).holding(:bag).leaning(0.1)])
    :turned_away => at_night([
      going_away(fate.wanderer, time),
      standing(fate.steward, doorstep).turned().reaching(1.6),
    ])
    :too_proud =>
      at_night([going_away(fate.wanderer, time), with_lantern(:rose, ramp(time, 0.7, 0.9))])
    :replanting => replanting(time)
    :finale => finale(fate, time)
  }
}

// How far the great scheme is from being in the paddock, from 0 to 1, or none if there's no trace
// of it.
pub fn venture_absence(scene: Scene, homestead: Homestead, time: F64) -> F64? {
  match scene {
    :venture => 1.0 - ease(time, 0.0, 0.6)
    :failure => ease(time, 0.2, 1.0)
    else => if homestead.has_venture { 0.0 } else { none }
  }
}

// The heirs stand on the house's side of the tree, and the others on the side of the gate.
fn reading(fate: Fate, time: F64) -> Shot {
  var cast: List<Actor> = [standing(:clerk, -190.0).turned().talking(time).holding(:paper)]
  for place, heir in will.heirs(fate.comma) {
    cast.push(
      standing(heir, -100.0 + 46.0 * F64(place)).turned().reaching(0.3 + 2.1 * ease(time, 0.4, 0.6))
    )
  }

  for place, relative in will.left_out(fate.comma) {
    cast.push(standing(relative, -285.0 - 56.0 * F64(place)).leaning(0.16 * ease(time, 0.5, 0.8)))
  }

  Shot { framing: if time == 0.0 { :wide } else { :yard }, cast }
}

fn parting(fate: Fate, time: F64) -> Shot {
  var cast: List<Actor> = [walking(:rose, -60.0, -230.0, ramp(time, 0.0, 0.6)).waving(time)]
  for place, relative in will.left_out(fate.comma) {
    start = -200.0 - 70.0 * F64(place)
    cast.push(walking(relative, start, start - 330.0, time).holding(:bag).leaning(0.06))
  }

  Shot { framing: :lane, cast, daylight: 0.88 }
}

fn in_the_paddock(steward: Actor, rose: Actor) -> Shot {
  Shot { framing: :paddock, cast: [steward, rose] }
}

fn letter(time: F64) -> Shot {
  postman = walking(:postman, -520.0, -300.0, ramp(time, 0.0, 0.45)).reaching(1.0)
  rose = walking(:rose, -40.0, -235.0, ramp(time, 0.1, 0.45)).reaching(1.4)
  if time < 0.55 {
    return Shot { framing: :lane, cast: [postman.holding(:paper), rose] }
  }

  Shot {
    framing: :lane,
    cast: [walking(:postman, -300.0, -500.0, ramp(time, 0.6, 1.0)), rose.holding(:paper)],
  }
}

fn at_night(take cast: List<Actor>) -> Shot { Shot { framing: :yard, cast, daylight: 0.68 } }

fn with_lantern(who: Person, share: F64) -> Actor {
  walking(who, indoors, doorstep, share).reaching(1.5).holding(:lantern)
}

fn welcome(host: Person, guest: Person, time: F64) -> Shot {
  arriving = walking(guest, -300.0, -185.0, ramp(time, 0.0, 0.25))
  entering = walking(guest, -185.0, indoors, ramp(time, 0.4, turning_point))
  visitor = if time < 0.4 { arriving } else { entering }
  at_night([with_lantern(host, ramp(time, 0.0, 0.25)), visitor.holding(:bag)])
}

fn going_away(wanderer: Person, time: F64) -> Actor {
  if time < 0.3 {
    return standing(wanderer, -95.0).reaching(1.8 - 1.5 * ease(time, 0.1, 0.3))
  }

  walking(wanderer, -95.0, -520.0, ramp(time, 0.3, 1.0)).holding(:bag).leaning(0.14)
}

fn courtship(fate: Fate, time: F64) -> Shot {
  rose = standing(:rose, -200.0).turned()
  suitor = walking(:suitor, -450.0, -268.0, ramp(time, 0.0, 0.35)).reaching(1.3).holding(:flowers)
  cast: List<Actor> = match fate.romance {
    :voyage if time < 0.5 => [walking(:rose, -330.0, away, 2.0 * time).holding(:bag)]
    :voyage => [walking(:rose, away, -290.0, 2.0 * time - 1.0).waving(time)]
    :wedding | :refusal if time < 0.5 => [suitor, rose]
    :wedding => [standing(:suitor, -268.0).dancing(time), rose.dancing(time).holding(:flowers)]
    :refusal => [
      walking(:suitor, -268.0, -520.0, ramp(time, 0.55, 1.0)).leaning(0.15).holding(:flowers),
      rose.reaching(1.6),
    ]
  }

  Shot { framing: :lane, cast }
}

table light_during(danger: Peril) -> F64 {
  :storm or :frost => 0.6
  :fire            => 0.7
  :debt            => 0.92
}

fn threatened(danger: Peril, time: F64, take cast: List<Actor>) -> Shot {
  gust = if danger == :storm { 0.1 + 0.06 * (time * 22.0).sin() } else { 0.0 }
  Shot { framing: :tree, cast, daylight: light_during(danger), tree_lean: gust }
}

fn peril(danger: Peril, time: F64) -> Shot {
  if danger != :debt {
    return threatened(danger, time, [with_lantern(:rose, ramp(time, 0.3, 0.6))])
  }

  dealer = walking(:dealer, -520.0, -215.0, ramp(time, 0.0, 0.8)).reaching(1.0).holding(:axe)
  threatened(danger, time, [dealer, walking(:rose, indoors, doorstep, ramp(time, 0.5, 0.8))])
}

fn rescue(danger: Peril, rescuer: Person, time: F64) -> Shot {
  cast: List<Actor> = match danger {
    :storm => [standing(rescuer, -238.0).reaching(1.5).leaning(-0.2).holding(:rope)]
    :frost => [
      walking(rescuer, -40.0, -200.0, ramp(time, 0.0, 0.5)).reaching(1.9).holding(:lantern),
    ]
    :fire => [standing(rescuer, -190.0).turned().waving(time).holding(:bucket)]
    :debt => [
      standing(rescuer, -180.0).turned().talking(time),
      walking(:dealer, -270.0, -540.0, ramp(time, 0.3, 1.0)).holding(:axe),
    ]
  }

  struggle = threatened(danger, time, cast)
  relief = ease(time, 0.5, 0.9)
  Shot {
    ..struggle,
    daylight: struggle.daylight + relief * (1.0 - struggle.daylight),
    tree_lean: struggle.tree_lean * (1.0 - relief),
    weather_strength: 1.0 - relief,
  }
}

fn loss(danger: Peril, time: F64) -> Shot {
  var cast: List<Actor> = [standing(:rose, doorstep).turned().leaning(0.15 * ease(time, 0.6, 0.9))]
  if danger == :debt {
    cast.push(standing(:dealer, -78.0).turned().talking(2.0 * min(time, 0.4)).holding(:axe))
  }

  fall = ramp(time, 0.2, turning_point)
  Shot { ..threatened(danger, time, cast), tree_lean: -2.1 * fall * fall * fall }
}

fn war(time: F64) -> Shot {
  column = List.filled_by(6, place => {
    start = -250.0 - 56.5 * F64(place)
    walking(:soldier, start, start - 300.0, time).reaching(0.7).holding(:rifle)
  })

  Shot {
    framing: :lane,
    cast: column + [standing(:rose, -185.0).turned().waving(time / 2.0)],
    daylight: 0.8,
  }
}

// Whoever is living in the house at the end of a scene that comes after Rose's courtship.
fn household(fate: Fate, scene: Scene) -> List<Person> {
  scenes = story.scenes(fate)
  position = scenes.find(scene) else panic("a scene is staged only for a story that has it")
  homestead = story.homestead_after(fate, scenes[..position + 1])
  var living = (homestead.guests + homestead.heirs).filter(
    who => not (homestead.has_grave and who == fate.steward)
  )
  if fate.romance == :wedding { living.push(:suitor) }
  living
}

fn funeral(fate: Fate, time: F64) -> Shot {
  var cast: List<Actor> = [
    standing(:rose, grave + 62.0)
      .turned()
      .reaching(0.9)
      .holding(:flowers)
      .leaning(0.25 * ease(time, 0.2, 0.6)),
  ]
  for place, mourner in household(fate, :funeral).filter(who => who != :rose) {
    cast.push(standing(mourner, -305.0 + 58.0 * F64(place)).turned().leaning(0.1))
  }

  Shot { framing: :lane, cast, daylight: 0.75 }
}

fn dance(fate: Fate, time: F64) -> Shot {
  var cast = List<Actor>()
  for place, who in household(fate, :dance) {
    turn = 5.0 * time + 1.1 * F64(place)
    dancer = Actor {
      who,
      x: -190.0 + 125.0 * turn.sin(),
      facing: if turn.cos() < 0.0 { -1.0 } else { 1.0 },
    }

    fiddler = standing(who, doorstep).turned().dancing(time).reaching(1.6).holding(:fiddle)
    cast.push(if who == :lee { fiddler } else { dancer.dancing(time) })
  }

  Shot { framing: :tree, cast }
}

fn replanting(time: F64) -> Shot {
  digging = min(time, turning_point)
  rose = standing(:rose, -38.0)
    .turned()
    .talking(digging)
    .holding(:spade)
    .leaning(0.1 + 0.08 * (digging * 20.0).sin())
  Shot { framing: :tree, cast: [rose] }
}

fn finale(fate: Fate, time: F64) -> Shot {
  var cast: List<Actor> = [standing(:rose, -35.0).turned().reaching(1.2).holding(:paper)]
  for place, who in household(fate, :finale).filter(who => who != :rose) {
    end = -185.0 - 58.0 * F64(place)
    cast.push(walking(who, end - 110.0, end, ramp(time, 0.0, 0.6)))
  }

  Shot { framing: :yard, cast, daylight: 1.0 - 0.1 * time }
}
