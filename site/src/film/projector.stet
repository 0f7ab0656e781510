// Throws one frame of a film on the canvas.
import browser
import math { tau }
import ../rules/fate { Fate }
import ../rules/luck
import ../rules/story
import ../tints
import ../vector { Vector }
import ./farmhouse
import ./ink { Pen }
import ./landscape
import ./names
import ./pear_tree
import ./puppets
import ./reel { Instant }
import ./staging
import ./ventures
import ./weather

// How far the ground is below the middle of the picture.
pub const horizon = 170.0

// A close shot lowers it by as much as this.
const deepest_dip = 70.0

// Where the picture falls, in pixels. `scale` is the size of one of the film's units, and `iris` is
// the radius of the circle that shows.
pub data Screen { middle: Vector, scale: F64, iris: F64, flickers: Bool }

// How many pixels below the picture's middle it takes to show the ground and the names on it.
pub fn least_depth(scale: F64) -> F64 { (horizon + deepest_dip) * scale + names.least_depth }

pub fn project(pen: Pen, screen: Screen, fate: Fate, frame: Int) {
  instant = reel.instant(frame, story.scenes(fate).size)
  radius = screen.iris / screen.scale
  ink.place(pen, screen.middle, () => {
    pen.begin_path()
    pen.arc(0, 0, radius, 0, tau)
    pen.clip()

    // Old film doesn't sit still in the gate.
    weave = if screen.flickers { 0.7 * luck.wobble(frame, 0) } else { 0.0 }
    ink.place(
      pen,
      Vector(0.0, horizon + weave),
      () => draw_scene(pen, fate, instant, frame, screen.scale),
    )
    shade(pen, 0.93 * instant.card)
    if screen.flickers { draw_wear(pen, frame) }
    draw_vignette(pen, radius)
  }, size: screen.scale)
}

fn draw_scene(pen: Pen, fate: Fate, instant: Instant, frame: Int, scale: F64) {
  scenes = story.scenes(fate)
  (scene, time) = (scenes[instant.scene], instant.action)
  played = if time < staging.turning_point { instant.scene } else { instant.scene + 1 }
  homestead = story.homestead_after(fate, scenes[..played])
  shot = staging.shot(fate, scene, time)
  tint = tints.of_reading(fate.comma)
  seconds = F64(frame) / F64(reel.frames_a_second)

  // The camera creeps in during each scene.
  zoom = shot.framing.zoom + 0.05 * time
  aim(pen, shot.framing.x, zoom)
  landscape.draw_distance(pen, tint, shot.daylight, seconds)
  weather.draw(pen, weather.during(scene, fate.peril), shot.weather_strength, seconds)
  for actor in shot.cast { puppets.draw(pen, actor, story.year(fate, scene)) }

  landscape.draw_ground(pen)
  if staging.venture_absence(scene, homestead, time) is some(absence) {
    ventures.draw(pen, fate.venture, absence, scene == :failure, seconds)
  }

  if homestead.has_grave or scene == :funeral { landscape.draw_grave(pen, staging.grave) }
  pear_tree.draw(pen, homestead.pear_tree, lean: shot.tree_lean + 0.008 * seconds.sin())
  farmhouse.draw(pen, homestead, tint)
  names.draw(pen, shot.cast, tint, scale * zoom)
}

// The closer the camera is, the less ground it shows.
fn aim(pen: Pen, x: F64, zoom: F64) {
  pen.translate(0, min(deepest_dip, 170.0 * (zoom - 1.0)))
  pen.scale(zoom, zoom)
  pen.translate(-x, 0)
}

fn shade(pen: Pen, darkness: F64) {
  pen.fill_style = "rgb(7 8 13 / {darkness})"
  pen.fill_rect(-2000, -2000, 4000, 4000)
}

// Flicker, dust and a wandering scratch. The flicker is kept faint, to be safe to look at.
fn draw_wear(pen: Pen, frame: Int) {
  shade(pen, 0.045 * luck.fraction(frame, 1))
  for n in 0..60 {
    mote = frame * 60 + n
    pen.fill_style = if n % 2 == 0 { "rgb(0 0 0 / 0.3)" } else { "rgb(255 255 255 / 0.16)" }
    at = Vector(700.0 * luck.wobble(mote, 2), 420.0 * luck.wobble(mote, 3))
    ink.disk(pen, at, 0.5 + 2.0 * luck.fraction(mote, 4).pow(8.0))
  }

  pen.fill_style = "rgb(128 128 128 / {0.25 * luck.fraction(frame, 5)})"
  pen.fill_rect(900.0 * luck.wobble(frame / 14, 6) + 3.0 * luck.wobble(frame, 7), -2000, 1, 4000)
}

fn draw_vignette(pen: Pen, radius: F64) {
  edge = pen.create_radial_gradient(0, 0, 0.5 * radius, 0, 0, radius)
  for stop in [0.0, 0.25, 0.5, 0.75, 1.0] {
    edge.add_color_stop(stop, "rgb(7 8 13 / {0.9 * stop * stop})")
  }

  pen.fill_style = edge
  ink.disk(pen, Vector {}, radius)
}
