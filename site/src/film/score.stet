// The waltz that the cinema's pianist plays. It has six bars to a scene, and turns minor for a sad
// one. Notes are MIDI numbers, in which middle C is 60.
import ../rules/luck
import ../rules/story { Scene }
import ./reel

const frames_a_beat = 10

const major = [0, 2, 4, 5, 7, 9, 11]
const harmonic_minor = [0, 2, 3, 5, 7, 8, 11]

// The step of the scale that each bar's chord stands on.
const chords = [0, 5, 3, 0, 4, 0]

// Beats are counted from the first card, so that each scene begins a phrase.
pub fn beat_at(frame: Int) -> Int { (frame - reel.card_frame(0)).floor_div(frames_a_beat) }

fn is_sad(scene: Scene) -> Bool {
  scene is :parting | :failure | :peril | :pear_lost | :war | :funeral | :knock | :turned_away
    | :too_proud
}

// The left hand goes oom-pah-pah, and each farm has its own tune over it, which is the last note.
pub fn notes(farm: Int, scene: Scene, beat: Int) -> List<Int> {
  root = chords[beat.floor_div(3).floor_mod(chords.size)]
  tune = 14 + (root + 2 * luck.below(farm, beat.floor_mod(9), 3)) % 7
  steps: List<Int> = if beat.floor_mod(3) == 0 { [root, tune] } else { [root + 2, root + 4, tune] }
  scale = if is_sad(scene) { harmonic_minor } else { major }
  steps.map(step => 48 + 12 * (step / 7) + scale[step % 7])
}

test "a phrase opens on C, with a major chord for a dance and a minor one for a funeral" {
  first = beat_at(reel.card_frame(3))
  expect notes(1, :dance, first)[0] == 48
  expect notes(1, :dance, first + 1)[..2] == [52, 55]
  expect notes(1, :funeral, first + 1)[..2] == [51, 55]
}

test "the tune keeps to one octave, from the first frame on" (farm: u16, scene: Scene, frame: u16) {
  expect notes(farm, scene, beat_at(frame)).last() is some(72..=83)
}
