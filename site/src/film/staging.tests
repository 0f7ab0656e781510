import ../rules/fate { fate_of }
import ../rules/will { Comma }
import ./farmhouse

const gate = -400.0

fn is_on_stage(fate: Fate, scene: Scene, who: Person) -> Bool {
  shot(fate, scene, 0.4).cast
    .any(actor => actor.who == who and away < actor.x and actor.x != indoors)
}

test "whoever a scene is about is in it" (id: u32, comma: Comma) {
  fate = fate_of(id, comma)
  for scene in story.scenes(fate) {
    needed: List<Person> = match scene {
      :reading => people.family
      :parting => will.left_out(comma)
      :venture | :success | :failure | :dance => [fate.steward]
      :room_given(guest) => [fate.steward, guest]
      :pear_saved(rescuer) => [rescuer]
      :rose_takes_in(guest) => [:rose, guest]
      :knock | :turned_away | :too_proud => [fate.wanderer]
      else => []
    }

    expect needed.all(who => is_on_stage(fate, scene, who))
  }
}

fn family_in(cast: [Actor]) -> Set<Person> {
  Set.of(cast.map(actor => actor.who).filter(who => who.is_family))
}

test "the heirs hear the will on the house's side, and only the others pack their bags" (
  id: u32,
  comma: Comma,
) {
  fate = fate_of(id, comma)
  hearers = shot(fate, :reading, 1.0).cast
  clerk = hearers.first_where(actor => actor.who == :clerk) else panic("a clerk reads the will")
  expect family_in(hearers.filter(actor => actor.x > clerk.x)) == Set.of(will.heirs(comma))
  leavers = shot(fate, :parting, 1.0).cast.filter(actor => actor.prop == :bag)
  expect family_in(leavers) == Set.of(will.left_out(comma))
}

test "a film ends with the living heirs and those who were given a room, and nobody else" (
  comma: Comma,
) {
  for id in 0..200 {
    fate = fate_of(id, comma)
    at_home = Person.all.filter(
      who => (will.inherits(comma, who) and not (fate.steward_dies and who == fate.steward))
        or fate.lodger == who
        or fate.stranger == who
        or (fate.homecoming == :welcomed and who == fate.wanderer)
        or (fate.romance == :wedding and who == :suitor)
    )
    expect Set.of(shot(fate, :finale, 1.0).cast.map(actor => actor.who)) == Set.of(at_home)
  }
}

test "whoever is given a room goes in, and whoever isn't goes back down the lane" (
  id: u32,
  comma: Comma,
) {
  fate = fate_of(id, comma)
  for scene in story.scenes(fate) {
    cast = shot(fate, scene, 1.0).cast
    match scene {
      :room_given(guest) | :rose_takes_in(guest) => {
        expect cast.any(actor => actor.who == guest and farmhouse.hides(actor.x))
      }
      :turned_away | :too_proud => {
        expect cast.any(actor => actor.who == fate.wanderer and actor.x < gate)
      }
      else => {}
    }
  }
}

test "a pear tree that's saved ends upright, and one that's lost falls" (id: u32, comma: Comma) {
  fate = fate_of(id, comma)
  expect shot(fate, :pear_saved(:rose), 1.0).tree_lean == 0.0
  expect shot(fate, :pear_lost, turning_point).tree_lean.abs() > 1.5
}

test "nobody is seen at their own funeral, or after it" (id: u32, comma: Comma) {
  fate = fate_of(id, comma)
  scenes = story.scenes(fate)
  death = scenes.find(:funeral) else return
  expect not scenes[death..].any(scene => is_on_stage(fate, scene, fate.steward))
}

test "a guest is indoors by the time that their lamp is lit" {
  expect welcome(:rose, :lee, turning_point).cast
    .any(actor => actor.who == :lee and actor.x == indoors)
}

test "a scheme arrives, stays while it lasts, and leaves when it fails" {
  (bare, stocked) = (Homestead { heirs: [] }, Homestead { heirs: [], has_venture: true })
  expect venture_absence(:parting, bare, 0.5) is none
  expect venture_absence(:venture, bare, 0.0) == 1.0 and venture_absence(:war, stocked, 0.5) == 0.0
  expect venture_absence(:failure, stocked, 0.0) == 0.0
    and venture_absence(:failure, bare, 1.0) == 1.0
}
