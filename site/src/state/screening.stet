// Going into the chosen farm's film, playing it, and coming out again.
import extra/gestures { Motion }
import ../easing { ease }
import ../film/reel
import ../orchard/camera { Camera }
import ../orchard/pressing
import ../rules/story
import ../vector { Vector }
import ./estate
import ./search
import ./sheet
import ./viewpoint

// Zooming in past this share of a close-up starts a film, and leaving one backs out to the second.
const doorstep = 0.42
const lane = 0.2

pub var is_watching = false
pub var is_playing = false

// Only playing and seeking change this, so it outlasts any number of moves of the comma.
var place = reel.beginning

// How far a gesture has zoomed out during a film. A pinch wavers, so a little doesn't count.
var pull = 1.0

pub live fate = estate.fates[estate.chosen]
pub live scenes = story.scenes(@fate)
pub live last_frame = reel.last_frame(@scenes.size)
pub live frame = @place.frame_in(@scenes)
pub live instant = reel.instant(@frame, @scenes.size)
pub live scene = @scenes[@instant.scene]

live farm = estate.orchard.plots[estate.chosen].at

// The iris opens from 0 to 1 as the camera arrives at the farm, and closes as it leaves.
pub live iris = ease(viewpoint.camera.closeness(), doorstep, 0.99)
  * (1.0 - ease(viewpoint.camera.middle.distance_to(@farm), 0.05, 0.6))

pub live is_running = @is_watching and @is_playing and @iris == 1.0 and not sheet.is_open

pub fn watch(id: Int) {
  // The program takes the search field's place, and a field that's removed gets no blur.
  search.settle_guest()
  estate.choose(id)
  @is_watching = true
  @is_playing = true
  @place = reel.beginning
  @pull = 1.0
  show_stage()
  is_near = viewpoint.camera.closeness() > 0.1 and viewpoint.camera.sees(@farm, 4.0)
  viewpoint.fly_to(Camera.close_up(viewpoint.camera.frame, @farm), if is_near { 0.9 } else { 3.0 })
}

// Plays the chosen farm's film from the card of this part.
pub fn play_from(part: story.Part) {
  if @is_watching { show_stage() } else { watch(estate.chosen) }
  @is_playing = true
  @place = reel.Place { part, since: 0 }
}

pub fn leave() {
  if not @is_watching { return }
  end_film()
  close_up = Camera.close_up(viewpoint.camera.frame, @farm)
  zoom = min(lane, viewpoint.camera.closeness())
  viewpoint.fly_to(close_up.steered(close_up.frame / 2.0, Vector {}, zoom), 0.8)
}

pub fn show_whole_orchard() {
  end_film()
  viewpoint.fly_to(Camera.overview(viewpoint.camera.frame), 1.6)
}

fn end_film() {
  sheet.close()
  @is_watching = false
}

// Puts another copy on the desk. During a film, that means going to its farm.
pub fn turn_to(id: Int) {
  if id == estate.chosen { return }
  if @is_watching { watch(id) } else { estate.choose(id) }
}

pub fn steer(gesture: Motion) {
  if @is_watching {
    @pull = min(@pull * gesture.scale, 1.0)
    if @pull < 0.85 { leave() }
    return
  }

  // The rest of the gesture that ended a film mustn't stop the camera on the doorstep.
  if viewpoint.camera.closeness() > doorstep and viewpoint.fly_to.running { return }
  viewpoint.steer(gesture)
  if viewpoint.camera.closeness() > doorstep {
    target = viewpoint.camera.point_under(Vector(gesture.x, gesture.y))
    watch(pressing.nearest_farm(estate.orchard, target))
  }
}

// Zooms the orchard about the chosen farm if it's in view, and otherwise about the middle of the
// frame. Quick presses add up, since each starts from where the last was going.
pub fn zoom_by(factor: F64) {
  from = copy viewpoint.destination
  target = if from.sees(@farm, 0.0) { @farm } else { from.middle }
  to = from.steered(from.to_screen(target), Vector {}, factor)
  if to.closeness() > doorstep { return watch(pressing.nearest_farm(estate.orchard, target)) }
  viewpoint.fly_to(to, 0.5)
}

pub fn seek(to: Int) {
  @place = reel.place_at(to, @scenes)
  show_stage()
}

fn show_stage() {
  sheet.close()

  // On a phone, the button that was pressed may be a screen below the picture.
  Window.scroll_into_view("stage")
}

pub fn play_or_pause() {
  @is_playing = not @is_playing
  if @is_playing and @frame == @last_frame { @place = reel.beginning }
}

task turn_the_crank {
  run while @is_running

  frame_time = 1000.0 / F64(reel.frames_a_second)
  var last = await Window.next_frame(), owed = 0.0
  while @frame < @last_frame {
    now = await Window.next_frame()

    // A hidden tab gets no frames, and the film waits for it.
    owed += min(now - last, 500.0)
    last = now
    while owed >= frame_time and @frame < @last_frame {
      owed -= frame_time
      @place = reel.place_at(@frame + 1, @scenes)
    }
  }

  @is_playing = false
}
