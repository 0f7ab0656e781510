// A film's timing. It opens on the farm, and then each scene has a card followed by its action.
import ../easing { ramp }
import ../rules/fate { Fate }
import ../rules/story { Part, Scene }

pub const frames_a_second = 18

const opening_frames = 40
const card_frames = 90
const action_frames = 90
const scene_frames = card_frames + action_frames
const fade_frames = 5.0

// `scene` is a position in the story. `action` is how far that scene's action has got, and `card`
// is how fully its card covers it. Both run from 0 to 1.
pub data Instant { scene: Int, action: F64, card: F64 }

pub fn last_frame(scene_count: Int) -> Int {
  // A film ends only when its last scene has had its full turn.
  claim result == card_frame(scene_count)

  opening_frames + scene_count * scene_frames
}

pub fn card_frame(scene: Int) -> Int { opening_frames + scene * scene_frames }

pub fn instant(frame: Int, scene_count: Int) -> Instant {
  require scene_count > 0
  claim 0 <= result.scene < scene_count

  // Each scene has its turn, so a film shows all that the filters count.
  claim every turn in 0..scene_count {
    if card_frame(turn) <= frame < card_frame(turn + 1) { result.scene == turn }
  }

  scene = ((frame - opening_frames) / scene_frames).clamp(0, scene_count - 1)
  since = F64(frame - card_frame(scene))
  (card_end, scene_end) = (F64(card_frames), F64(scene_frames))
  Instant {
    scene,
    action: ramp(since, card_end, scene_end),
    // A card is cut to, which hides the change of scene, and is then faded out.
    card: if since < 0.0 { 0.0 } else { 1.0 - ramp(since, card_end - fade_frames, card_end) },
  }
}

// Every scene's card comes up in full, and before the film ends.
pub proof fn every_card_is_shown(turn: Int, scene_count: Int) {
  require 0 <= turn < scene_count

  spec shown = instant(card_frame(turn), scene_count)
  claim 0 <= card_frame(turn) < last_frame(scene_count)
  claim shown.scene == turn and shown.card == 1.0
}

// A moment of the story, which can be found in any of a farm's lives. `since` counts frames from
// the part's card. It's negative while a film opens, and a whole scene's worth only at the end.
pub data Place { part: Part, since: Int }

pub const beginning = Place { part: :reading, since: -opening_frames }

pub fn place_at(frame: Int, scenes: [Scene]) -> Place {
  turn = instant(frame, scenes.size).scene
  Place { part: scenes[turn].part(), since: frame - card_frame(turn) }
}

// A film that lacks this place's part shows the start of the next scene that it has.
pub fn Place.frame_in(self, scenes: [Scene]) -> Int {
  turn = scenes.find_where(scene => Int(scene.part()) >= Int(@part))
    else panic("every story has a finale")
  card_frame(turn) + if scenes[turn].part() == @part { @since } else { 0 }
}

// What shows when a film's life changes from one fate to another, at any frame.
pub proof fn a_move_keeps_the_place(from: Fate, to: Fate, frame: Int) {
  spec before = story.scenes(from)
  spec after = story.scenes(to)

  require 0 <= frame <= last_frame(before.size)

  spec landing = place_at(frame, before).frame_in(after)
  spec was = instant(frame, before.size).scene
  spec now = instant(landing, after.size).scene
  spec part = before[was].part()
  claim if after.any(scene => scene.part() == part) {
    after[now].part() == part and landing - card_frame(now) == frame - card_frame(was)
  } else {
    landing == card_frame(now)
      and every turn in 0..after.size { (turn < now) == (Int(after[turn].part()) < Int(part)) }
  }

  // It never runs off the reel, ends a film that hadn't ended, or reopens one that had.
  claim 0 <= landing <= last_frame(after.size)
  claim (landing == last_frame(after.size)) == (frame == last_frame(before.size))

  // Back in the first life, it's the very same frame.
  claim if to == from { landing == frame }

  story.parts_come_in_order(from)
  story.parts_come_in_order(to)
}

test "a film opens on the farm, shows each card before its action, and holds its last frame" {
  expect instant(0, 3) == Instant { scene: 0, action: 0.0, card: 0.0 }
  expect instant(card_frame(1), 3) == Instant { scene: 1, action: 0.0, card: 1.0 }
  expect instant(40 + 180 + 135, 3) == Instant { scene: 1, action: 0.5, card: 0.0 }
  expect instant(last_frame(3), 3) == Instant { scene: 2, action: 1.0, card: 0.0 }
}
