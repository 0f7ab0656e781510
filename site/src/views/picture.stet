// Keeps the canvas up to date. It's painted only when something that it shows has changed.
import browser
import ../film/ink { Pen }
import ../film/projector { Screen }
import ../orchard/cameos
import ../orchard/lighting { Lighting }
import ../orchard/painter { Painter }
import ../state/estate
import ../state/growth
import ../state/motion
import ../state/news
import ../state/screening
import ../state/search
import ../state/sheet
import ../state/viewpoint
import ../vector { Vector }

// A film's controls cover this many pixels at the foot of the canvas.
const controls_height = 40.0

var canvas: HTMLCanvasElement? = none
var orchard_painter = Painter(estate.orchard)

pub fn attach(element: HTMLCanvasElement) {
  ResizeObserver(_ => {
    viewpoint.resize(Vector(F64(element.client_width), F64(element.client_height)))
    @canvas = element
  }).observe(element)
}

task repaint {
  run while not sheet.is_open
  restart on @canvas is none,
    viewpoint.camera,
    estate.commas,
    estate.chosen,
    growth.grown,
    news.progress,
    search.filter,
    screening.frame

  pen = fitted_pen(@canvas else return)
  if screening.iris < 1.0 { paint_orchard(pen) }
  if screening.iris > 0.0 { paint_film(pen) }
}

// Gives the canvas the screen's own pixels, and returns a pen that measures in CSS pixels.
fn fitted_pen(element: HTMLCanvasElement) -> Pen {
  sharpness = window.device_pixel_ratio
  size = viewpoint.camera.frame * sharpness
  if F64(element.width) != size.x.floor() or F64(element.height) != size.y.floor() {
    element.width = size.x.floor()
    element.height = size.y.floor()
  }

  pen = element.get_context("2d") else panic("the stage has a 2D context")
  pen.set_transform(sharpness, 0, 0, sharpness, 0, 0)
  pen
}

fn paint_orchard(pen: Pen) {
  now = Lighting {
    commas: estate.commas,
    passing: search.passing,
    rarity: 1.0 - F64(search.found) / F64(search.passing.size),
    grown: growth.grown,
    change: news.change,
    progress: news.progress,
  }

  @orchard_painter.paint(pen, estate.orchard, viewpoint.camera, now, estate.chosen)
}

// The film begins exactly over its farm's cameo, and opens until it reaches the frame's corners.
fn paint_film(pen: Pen) {
  camera = viewpoint.camera
  closed = cameos.radius * camera.scale
  scale = closed / cameos.film_radius

  // In a low frame the picture rises as it opens, to keep the puppets' names above the controls.
  rise =
    screening.iris * max(0.0, projector.least_depth(scale) + controls_height - camera.frame.y / 2.0)
  screen = Screen {
    middle: camera.to_screen(estate.orchard.plots[estate.chosen].at) - Vector(0.0, rise),
    scale,
    iris: closed + rise + screening.iris * (camera.frame.length() / 2.0 + 1.0 - closed),
    flickers: not motion.is_reduced(),
  }

  pen.global_alpha = min(1.0, 6.0 * screening.iris)
  projector.project(pen, screen, screening.fate, screening.frame)
  pen.global_alpha = 1
}
