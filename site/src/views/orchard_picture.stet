// Paints the orchard as it is now.
import browser
import ../orchard/branches { Branches }
import ../orchard/specks { Raster }
import ../state/estate
import ../state/viewpoint
import ../tints

const farm_radius = 0.42

// Past this many pixels, specks are painted smaller and stretched, to keep a large screen smooth.
const most_speck_pixels = 2_400_000.0

var limbs = Branches(estate.orchard)
var speck_layer = OffscreenCanvas(1, 1)

pub fn paint(pen: CanvasRenderingContext2D) {
  pen.fill_style = "#0a0e1b"
  pen.fill_rect(0, 0, viewpoint.camera.frame.x, viewpoint.camera.frame.y)
  @limbs.paint(pen, estate.orchard, viewpoint.camera)
  paint_specks(pen)
}

fn paint_specks(pen: CanvasRenderingContext2D) {
  camera = viewpoint.camera
  sharpness =
    min(window.device_pixel_ratio, (most_speck_pixels / (camera.frame.x * camera.frame.y)).sqrt())
  raster = Raster {
    width: (camera.frame.x * sharpness).to_int_clamped(1, 8192),
    height: (camera.frame.y * sharpness).to_int_clamped(1, 8192),
  }

  var pixels = List.filled(4 * raster.width * raster.height, u8(0))
  for id, plot in estate.orchard.plots {
    if not camera.sees(plot.at, farm_radius) { continue }
    tint = tints.of_reading(estate.commas[id])
    raster.add_speck(
      edit pixels,
      camera.to_screen(plot.at) * sharpness,
      farm_radius * camera.scale * sharpness,
      tint,
      0.3 + 2.2 * plot.shine * plot.shine,
    )
  }

  @speck_layer.width = raster.width
  @speck_layer.height = raster.height
  layer_pen = @speck_layer.get_context("2d") else return
  layer_pen.put_image_data(ImageData(Uint8ClampedArray(pixels), raster.width), 0, 0)
  pen.global_composite_operation = :lighter
  pen.draw_image(@speck_layer, 0, 0, camera.frame.x, camera.frame.y)
  pen.global_composite_operation = :source_over
}
