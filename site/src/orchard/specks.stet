// Paints distant farms as specks of light. A canvas is too slow to draw a hundred thousand shapes
// in a frame, so these are written straight into pixels.
import ../tints { Tint }
import ../vector { Vector }

// A smaller speck would twinkle as it crossed from one pixel to the next.
const least_radius = 0.55

// Any brighter, and a speck would lose its color.
const most_light = 1.25

// The size of a picture that has four bytes for each pixel.
pub data Raster { width: Int, height: Int }

// Adds a disk of light with a soft edge to what's there.
pub fn Raster.add_speck(self, edit pixels: [u8], at: Vector, radius: F64, tint: Tint, light: F64) {
  drawn = max(radius, least_radius)
  strength = light * (radius * radius) / (drawn * drawn)
  edge = drawn + 0.5
  left = (at.x - drawn).to_int_clamped(0, @width)
  right = (at.x + drawn + 1.0).to_int_clamped(0, @width)
  top = (at.y - drawn).to_int_clamped(0, @height)
  bottom = (at.y + drawn + 1.0).to_int_clamped(0, @height)
  for row in top..bottom {
    down = F64(row) + 0.5 - at.y
    for column in left..right {
      across = F64(column) + 0.5 - at.x
      inside = min(edge - (across * across + down * down).sqrt(), 1.0)
      cover = min(inside * strength, most_light)
      if cover <= 0.0 { continue }
      pixel = 4 * (row * @width + column)
      pixels[pixel] = brightened(pixels[pixel], tint.red * cover)
      pixels[pixel + 1] = brightened(pixels[pixel + 1], tint.green * cover)
      pixels[pixel + 2] = brightened(pixels[pixel + 2], tint.blue * cover)
      pixels[pixel + 3] = 255
    }
  }
}

fn brightened(channel: u8, by: F64) -> u8 { u8((F64(channel) + by).to_int_clamped(0, 255)) }

test "a speck lights the pixel that it's on, and one off the edge lights nothing" {
  raster = Raster { width: 3, height: 1 }
  tint = Tint { red: 200.0, green: 100.0, blue: 0.0 }
  var pixels = List.filled(12, u8(0))
  raster.add_speck(edit pixels, Vector(-9.0, 0.5), 2.0, tint, 1.0)
  raster.add_speck(edit pixels, Vector(2.5, 0.5), 1.0, tint, 1.5)
  expect pixels == [0, 0, 0, 0, 150, 75, 0, 255, 250, 125, 0, 255]
}
