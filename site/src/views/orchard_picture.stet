// Paints the orchard as it is now.
import browser
import math { tau }
import ../easing { ramp }
import ../film/ink { Pen }
import ../orchard/branches { Branches }
import ../orchard/cameos { Stamps }
import ../rules/fate { fate_of }
import ../orchard/camera { Camera }
import ../orchard/planting { Plot, tree_count }
import ../orchard/ripple { Lamp }
import ../orchard/specks { Raster }
import ../state/estate
import ../state/search
import ../state/viewpoint
import ../tints

const night = "#0a0e1b"

// Specks dissolve into cameos as the camera's scale goes from the first of these to the second.
const cameos_begin = 17.0
const specks_end = 24.0

// Past this many pixels, specks are painted smaller and stretched, to keep a large screen smooth.
const most_speck_pixels = 2_400_000.0

var limbs = Branches(estate.orchard)
var stamps = Stamps()
var speck_layer = OffscreenCanvas(1, 1)

pub fn paint(pen: Pen) {
  camera = viewpoint.camera
  pen.fill_style = night
  pen.fill_rect(0, 0, camera.frame.x, camera.frame.y)
  @limbs.paint(pen, estate.orchard, camera)

  // A rose thread runs from the first copy to the chosen one.
  ancestry = estate.orchard.lineage.ancestry(estate.chosen)
  branches.stroke_branches(pen, estate.orchard, camera, ancestry, 1.6, tints.rose.css(light: 0.6))
  if camera.scale < specks_end {
    paint_specks(pen, camera)
    paint_feet(pen, camera)
  }

  if camera.scale > cameos_begin { paint_cameos(pen, camera) }
  paint_choice(pen, camera)
}

fn lamp_of(id: Int, plot: Plot) -> Lamp {
  comma = estate.commas[id]
  change = estate.last_change else return Lamp { comma }
  change.lamp(estate.ripple_progress, id, plot.reach, comma)
}

// A farm that the filter leaves out is only just visible.
fn brightness_of(id: Int) -> F64 {
  if search.passing[id] { 1.0 } else { 0.14 }
}

fn paint_specks(pen: Pen, camera: Camera) {
  frame = camera.frame
  sharpness = min(window.device_pixel_ratio, (most_speck_pixels / (frame.x * frame.y)).sqrt())
  raster = Raster {
    width: (frame.x * sharpness).to_int_clamped(1, 8192),
    height: (frame.y * sharpness).to_int_clamped(1, 8192),
  }

  pixels = speck_pixels(raster, Camera {
    ..camera,
    scale: camera.scale * sharpness,
    frame: frame * sharpness,
  })

  @speck_layer.width = raster.width
  @speck_layer.height = raster.height
  layer_pen = @speck_layer.get_context("2d") else return
  layer_pen.put_image_data(ImageData(Uint8ClampedArray(pixels), raster.width), 0, 0)
  pen.global_composite_operation = :lighten
  pen.draw_image(@speck_layer, 0, 0, frame.x, frame.y)
  pen.global_composite_operation = :source_over
}

fn speck_pixels(raster: Raster, camera: Camera) -> List<u8> {
  radius = cameos.radius * camera.scale

  // Moonlight gives the crowns their shape from afar, but would bleach a farm that's near.
  moonlight = min(1.0, 0.6 / radius)

  // The fewer farms pass the filter, the brighter they are, so that none is lost in a shadow.
  rarity = 1.0 - F64(search.found) / F64(search.passing.size)
  var pixels = List.filled(4 * raster.width * raster.height, u8(0))
  for id, plot in estate.orchard.plots {
    if plot.reach > estate.grown or not camera.sees(plot.at, cameos.radius) { continue }
    lamp = lamp_of(id, plot)
    shine = if search.passing[id] { plot.shine + rarity * (1.0 - plot.shine) } else { plot.shine }
    resting = 0.62 + 0.3 * shine + moonlight * (2.3 * shine * shine - 0.3)
    light = resting * (brightness_of(id) + 2.5 * lamp.flare)
    raster.add_speck(
      edit pixels,
      camera.to_screen(plot.at),
      radius,
      tints.of_reading(lamp.comma),
      light,
    )
  }

  pixels
}

// The farm at the foot of a tree would be lost against the trunk at its true size.
fn paint_feet(pen: Pen, camera: Camera) {
  radius = max(3.0, cameos.radius * camera.scale)
  for id, plot in estate.orchard.plots[..tree_count] {
    pen.fill_style = night
    ink.disk(pen, camera.to_screen(plot.at), radius + 1.0)
    pen.fill_style = tints.of_reading(lamp_of(id, plot).comma).css(light: brightness_of(id))
    ink.disk(pen, camera.to_screen(plot.at), radius)
  }
}

fn paint_cameos(pen: Pen, camera: Camera) {
  sharpness = window.device_pixel_ratio
  opacity = ramp(camera.scale, cameos_begin, specks_end)
  for id, plot in estate.orchard.plots {
    if not camera.sees(plot.at, 2.0 * cameos.radius) { continue }
    lamp = lamp_of(id, plot)
    width = 2.0 * cameos.radius * camera.scale * (1.0 + 0.3 * lamp.flare)
    pen.global_alpha = opacity * brightness_of(id)
    @stamps.paint(pen, fate_of(id, lamp.comma), camera.to_screen(plot.at), width, sharpness)
  }

  pen.global_alpha = 1
}

fn paint_choice(pen: Pen, camera: Camera) {
  at = camera.to_screen(estate.orchard.plots[estate.chosen].at)
  pen.begin_path()
  pen.arc(at.x, at.y, max(8.0, cameos.radius * camera.scale + 4.0), 0, tau)
  for (width, color) in [(5.0, tints.rose.css(light: 0.1)), (2.0, tints.rose.css())] {
    pen.line_width = width
    pen.stroke_style = color
    pen.stroke()
  }
}
