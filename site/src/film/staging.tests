import ../rules/fate { fate_of }
import ../rules/will { Comma }

fn is_on_stage(fate: Fate, scene: Scene, who: Person) -> Bool {
  shot(fate, scene, 0.4).cast
    .any(actor => actor.who == who and away < actor.x and actor.x != indoors)
}

test "whoever a scene is about is in it" (id: u32, comma: Comma) {
  fate = fate_of(id, comma)
  for scene in story.scenes(fate) {
    needed: List<Person> = match scene {
      :reading => people.family
      :parting => will.left_out(comma)
      :venture | :success | :failure | :dance => [fate.steward]
      :room_given(guest) => [fate.steward, guest]
      :pear_saved(rescuer) => [rescuer]
      :rose_takes_in(guest) => [:rose, guest]
      :knock | :turned_away | :too_proud => [fate.wanderer]
      else => []
    }

    expect needed.all(who => is_on_stage(fate, scene, who))
  }
}

test "nobody is seen at their own funeral, or after it" (id: u32, comma: Comma) {
  fate = fate_of(id, comma)
  scenes = story.scenes(fate)
  death = scenes.find(:funeral) else return
  expect not scenes[death..].any(scene => is_on_stage(fate, scene, fate.steward))
}

test "a guest is indoors by the time that their lamp is lit" {
  expect welcome(:rose, :lee, turning_point).cast
    .any(actor => actor.who == :lee and actor.x == indoors)
}

test "a scheme arrives, stays while it lasts, and leaves when it fails" {
  (bare, stocked) = (Homestead { heirs: [] }, Homestead { heirs: [], has_venture: true })
  expect venture_absence(:parting, bare, 0.5) is none
  expect venture_absence(:venture, bare, 0.0) == 1.0 and venture_absence(:war, stocked, 0.5) == 0.0
  expect venture_absence(:failure, stocked, 0.0) == 0.0
    and venture_absence(:failure, bare, 1.0) == 1.0
}
