// Paints the orchard: branches first, then farms as specks or cameos, and a ring round the chosen
// one.
import browser
import math { tau }
import ../easing { ramp }
import ../film/ink { Pen }
import ../rules/fate { fate_of }
import ../tints
import ../vector { Vector }
import ./branches
import ./cameos { Stamps }
import ./camera { Camera }
import ./lighting { Lighting }
import ./planting { Orchard, tree_count }
import ./specks { Raster }
import ./survey { Survey }

const night = "#0a0e1b"

// Specks dissolve into cameos as the camera's scale goes from the first of these to the second.
const cameos_begin = 17.0
pub const specks_end = 23.0

// Past this many pixels, specks are painted smaller and stretched, to keep a large screen smooth.
const most_speck_pixels = 2_400_000.0

// What's kept from one frame to the next.
pub type Painter { survey: Survey, stamps: Stamps, speck_layer: OffscreenCanvas }

pub fn Painter.new(orchard: Orchard) -> Painter {
  Painter { survey: Survey(orchard), stamps: Stamps(), speck_layer: OffscreenCanvas(1, 1) }
}

pub fn Painter.paint(
  edit self,
  pen: Pen,
  orchard: Orchard,
  camera: Camera,
  lighting: Lighting,
  chosen: Int,
) {
  in_view = @survey.in_view(camera)
  pen.fill_style = night
  pen.fill_rect(0, 0, camera.frame.x, camera.frame.y)
  branches.paint(pen, orchard, camera, in_view)

  // A rose thread runs from the first copy to the chosen one.
  thread = orchard.lineage.ancestry(chosen)
  branches.stroke_branches(pen, orchard, camera, thread, 1.6, tints.rose.css(light: 0.6))
  if camera.scale < specks_end {
    @paint_specks(pen, camera, lighting, in_view)
    paint_feet(pen, orchard, camera, lighting)
  }

  if camera.scale > cameos_begin { @paint_cameos(pen, orchard, camera, lighting, in_view) }
  paint_ring(pen, camera.to_screen(orchard.plots[chosen].at), cameos.radius * camera.scale)
}

fn Painter.paint_specks(self, pen: Pen, camera: Camera, lighting: Lighting, ids: [Int]) {
  frame = camera.frame
  sharpness = min(window.device_pixel_ratio, (most_speck_pixels / (frame.x * frame.y)).sqrt())
  lens = Camera { ..camera, scale: camera.scale * sharpness, frame: frame * sharpness }
  raster = Raster {
    width: lens.frame.x.to_int_clamped(1, 8192),
    height: lens.frame.y.to_int_clamped(1, 8192),
  }

  pixels = @speck_pixels(raster, lens, lighting, ids)

  @speck_layer.width = raster.width
  @speck_layer.height = raster.height
  layer_pen = @speck_layer.get_context("2d") else panic("the speck layer has a 2D context")
  layer_pen.put_image_data(ImageData(Uint8ClampedArray(pixels), raster.width), 0, 0)
  pen.global_composite_operation = :lighten
  pen.draw_image(@speck_layer, 0, 0, frame.x, frame.y)
  pen.global_composite_operation = :source_over
}

fn Painter.speck_pixels(
  self,
  raster: Raster,
  camera: Camera,
  lighting: Lighting,
  ids: [Int],
) -> List<u8> {
  radius = cameos.radius * camera.scale
  var pixels = List.filled(4 * raster.width * raster.height, u8(0))
  for id in ids {
    path_length = @survey.path_lengths[id]
    if path_length > lighting.grown { continue }
    lamp = lighting.lamp(id, path_length)
    light = lighting.moonlight(id, @survey.shines[id], radius)
      * (lighting.brightness(id) + 2.5 * lamp.flare)
    at = camera.to_screen(Vector(@survey.xs[id], @survey.ys[id]))
    raster.add_speck(edit pixels, at, radius, tints.of_reading(lamp.comma), light)
  }

  pixels
}

// The farm at the foot of a tree would be lost against the trunk at its true size.
fn paint_feet(pen: Pen, orchard: Orchard, camera: Camera, lighting: Lighting) {
  radius = max((3.5 * camera.scale).clamp(2.0, 3.0), cameos.radius * camera.scale)
  for id, plot in orchard.plots[..tree_count] {
    pen.fill_style = night
    ink.disk(pen, camera.to_screen(plot.at), radius + 1.0)
    tint = tints.of_reading(lighting.lamp(id, plot.path_length).comma)
    pen.fill_style = tint.css(light: lighting.brightness(id))
    ink.disk(pen, camera.to_screen(plot.at), radius)
  }
}

fn Painter.paint_cameos(
  edit self,
  pen: Pen,
  orchard: Orchard,
  camera: Camera,
  lighting: Lighting,
  ids: [Int],
) {
  sharpness = window.device_pixel_ratio
  opacity = ramp(camera.scale, cameos_begin, specks_end)
  for id in ids {
    plot = orchard.plots[id]
    if not camera.sees(plot.at, 2.0 * cameos.radius) { continue }
    lamp = lighting.lamp(id, plot.path_length)
    width = 2.0 * cameos.radius * camera.scale * (1.0 + 0.3 * lamp.flare)
    pen.global_alpha = opacity * lighting.brightness(id)
    @stamps.paint(pen, fate_of(id, lamp.comma), camera.to_screen(plot.at), width, sharpness)
  }

  pen.global_alpha = 1
}

fn paint_ring(pen: Pen, at: Vector, farm_radius: F64) {
  pen.begin_path()
  pen.arc(at.x, at.y, max(8.0, farm_radius + 4.0), 0, tau)
  for (width, light) in [(5.0, 0.1), (2.0, 1.0)] {
    pen.line_width = width
    pen.stroke_style = tints.rose.css(light: light)
    pen.stroke()
  }
}
