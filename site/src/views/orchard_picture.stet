// Paints the orchard as it is now.
import browser
import math { tau }
import ../easing { ramp }
import ../orchard/branches { Branches }
import ../orchard/cameos { Stamps }
import ../rules/fate { fate_of }
import ../orchard/camera { Camera }
import ../orchard/planting { Plot, tree_count }
import ../orchard/ripple { Lamp }
import ../orchard/specks { Raster }
import ../state/estate
import ../state/viewpoint
import ../tints

// Specks dissolve into cameos as the camera's scale goes from the first of these to the second.
const cameos_begin = 17.0
const specks_end = 24.0

// Past this many pixels, specks are painted smaller and stretched, to keep a large screen smooth.
const most_speck_pixels = 2_400_000.0

var limbs = Branches(estate.orchard)
var stamps = Stamps()
var speck_layer = OffscreenCanvas(1, 1)

pub fn paint(pen: CanvasRenderingContext2D) {
  camera = viewpoint.camera
  pen.fill_style = "#0a0e1b"
  pen.fill_rect(0, 0, camera.frame.x, camera.frame.y)
  @limbs.paint(pen, estate.orchard, camera)

  // A rose thread runs from the first copy to the chosen one.
  ancestry = estate.orchard.lineage.ancestry(estate.chosen)
  branches.stroke_branches(pen, estate.orchard, camera, ancestry, 1.6, tints.rose.css(light: 0.6))
  if camera.scale < specks_end { paint_specks(pen, camera) }
  if camera.scale > cameos_begin { paint_cameos(pen, camera) }
  paint_choice(pen, camera)
}

fn lamp_of(id: Int, plot: Plot) -> Lamp {
  comma = estate.commas[id]
  change = estate.last_change else return Lamp { comma }
  change.lamp(estate.ripple_progress, id, plot.reach, comma)
}

fn paint_specks(pen: CanvasRenderingContext2D, camera: Camera) {
  sharpness =
    min(window.device_pixel_ratio, (most_speck_pixels / (camera.frame.x * camera.frame.y)).sqrt())
  raster = Raster {
    width: (camera.frame.x * sharpness).to_int_clamped(1, 8192),
    height: (camera.frame.y * sharpness).to_int_clamped(1, 8192),
  }

  radius = cameos.radius * camera.scale * sharpness

  // Moonlight gives the crowns their shape from afar, but would bleach a farm that's near.
  moonlight = min(1.0, 0.6 / radius)
  var pixels = List.filled(4 * raster.width * raster.height, u8(0))
  for id, plot in estate.orchard.plots {
    if not camera.sees(plot.at, cameos.radius) { continue }
    lamp = lamp_of(id, plot)
    light = 0.62 + 0.3 * plot.shine + moonlight * (2.3 * plot.shine * plot.shine - 0.3)
    at = camera.to_screen(plot.at) * sharpness
    tint = tints.of_reading(lamp.comma)
    if id < tree_count {
      // The foot of a tree stands alone, and would be lost at its true size.
      raster.add_speck(edit pixels, at, max(radius, 2.2 * sharpness), tint, 0.8)
    } else {
      raster.add_speck(edit pixels, at, radius, tint, light * (1.0 + 2.5 * lamp.flare))
    }
  }

  @speck_layer.width = raster.width
  @speck_layer.height = raster.height
  layer_pen = @speck_layer.get_context("2d") else return
  layer_pen.put_image_data(ImageData(Uint8ClampedArray(pixels), raster.width), 0, 0)
  pen.global_composite_operation = :lighten
  pen.draw_image(@speck_layer, 0, 0, camera.frame.x, camera.frame.y)
  pen.global_composite_operation = :source_over
}

fn paint_cameos(pen: CanvasRenderingContext2D, camera: Camera) {
  sharpness = window.device_pixel_ratio
  pen.global_alpha = ramp(camera.scale, cameos_begin, specks_end)
  for id, plot in estate.orchard.plots {
    if not camera.sees(plot.at, 2.0 * cameos.radius) { continue }
    lamp = lamp_of(id, plot)
    width = 2.0 * cameos.radius * camera.scale * (1.0 + 0.3 * lamp.flare)
    @stamps.paint(pen, fate_of(id, lamp.comma), camera.to_screen(plot.at), width, sharpness)
  }

  pen.global_alpha = 1
}

fn paint_choice(pen: CanvasRenderingContext2D, camera: Camera) {
  at = camera.to_screen(estate.orchard.plots[estate.chosen].at)
  pen.begin_path()
  pen.arc(at.x, at.y, max(8.0, cameos.radius * camera.scale + 4.0), 0, tau)
  for (width, color) in [(5.0, tints.rose.css(light: 0.1)), (2.0, tints.rose.css())] {
    pen.line_width = width
    pen.stroke_style = color
    pen.stroke()
  }
}
