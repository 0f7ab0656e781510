// The canvas, and the gestures on it.
import browser
import icons { Icon }
import extra/gestures
import ../state/estate
import ../state/viewpoint
import ../vector { Vector }
import ./orchard_picture

// How many pixels from a farm a press may land.
const finger_reach = 11.0

var canvas: HTMLCanvasElement? = none
var pointers = gestures.Pointers()

fn attach(element: HTMLCanvasElement) {
  ResizeObserver(_ => {
    viewpoint.resize(Vector(F64(element.client_width), F64(element.client_height)))
    @canvas = element
  }).observe(element)
}

task repaint {
  restart on @canvas is none, viewpoint.camera, estate.commas, estate.chosen, estate.ripple_progress

  element = @canvas else return
  pen = element.get_context("2d") else return
  frame = viewpoint.camera.frame
  sharpness = min(window.device_pixel_ratio, 2.0)
  (width, height) = ((frame.x * sharpness).round(), (frame.y * sharpness).round())
  if F64(element.width) != width or F64(element.height) != height {
    element.width = width
    element.height = height
  }

  pen.set_transform(sharpness, 0, 0, sharpness, 0, 0)
  orchard_picture.paint(pen)
}

fn tap(event: PointerEvent) {
  camera = viewpoint.camera
  point = camera.point_under(Vector(event.x, event.y))
  id = estate.orchard.pick(point, max(0.5, finger_reach / camera.scale)) else return
  estate.choose(id)
}

pub view Stage() {
  <section class="stage" aria-label="The orchard">
    <canvas
      role="img"
      aria-label="A hundred thousand farms, hanging in the trees of a silver orchard"
      on.mount={attach(element)}
      on.pointerdown={if event.button == 0 { @pointers.press(event) }}
      on.pointermove={if @pointers.move(event) is some(motion) { viewpoint.steer(motion) }}
      on.pointerup={if @pointers.lift(event) { tap(event) }}
      on.pointercancel={@pointers.cancel(event)}
      on.wheel.prevent={viewpoint.steer(gestures.wheel(event, always_zooms: true))}
    ></canvas>
    <p class="news" role="status">{estate.news}</p>
    if not estate.moves.is_empty() {
      <button class="small put-back" on.click={estate.put_all_back()}>
        <Icon name={icons.undo_2}/>"Put back {estate.moves.size.with_noun("comma", "commas")}"
      </button>
    }
  </section>
}
