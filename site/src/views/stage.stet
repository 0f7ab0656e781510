// The canvas, and the gestures on it.
import browser
import icons { Icon }
import extra/gestures
import extra/zoomable/buttons
import ../state/estate
import ../state/search
import ../state/viewpoint
import ../vector { Vector }
import ./orchard_picture

// How many pixels from a farm a press may land.
const finger_reach = 11.0

var canvas: HTMLCanvasElement? = none
var pointers = gestures.Pointers()

fn attach(element: HTMLCanvasElement) {
  ResizeObserver(_ => {
    viewpoint.resize(Vector(F64(element.client_width), F64(element.client_height)))
    @canvas = element
  }).observe(element)
}

task repaint {
  restart on @canvas is none,
    viewpoint.camera,
    estate.commas,
    estate.chosen,
    estate.ripple_progress,
    search.filter

  element = @canvas else return
  pen = element.get_context("2d") else return
  frame = viewpoint.camera.frame
  sharpness = min(window.device_pixel_ratio, 2.0)
  (width, height) = ((frame.x * sharpness).round(), (frame.y * sharpness).round())
  if F64(element.width) != width or F64(element.height) != height {
    element.width = width
    element.height = height
  }

  pen.set_transform(sharpness, 0, 0, sharpness, 0, 0)
  orchard_picture.paint(pen)
}

fn tap(event: PointerEvent) {
  camera = viewpoint.camera
  point = camera.point_under(Vector(event.x, event.y))
  id = estate.orchard.pick(point, max(0.5, finger_reach / camera.scale), search.passing) else return
  estate.choose(id)
}

// The keyboard has no pointer, so Enter chooses the farm that's nearest to the middle of the frame.
fn press(event: KeyEvent) {
  camera = viewpoint.camera
  if event.key == "Enter" {
    return estate.choose(estate.orchard.nearest_to(camera.middle))
  }

  gesture = gestures.key(event, camera.frame.x, camera.frame.y) else return
  event.prevent_default()
  viewpoint.steer(gesture)
}

// The buttons ask to double or halve. A farm is five hundred times nearer than the orchard, so
// each press goes twice as far as that.
fn zoom(factor: F64) {
  viewpoint.zoom_by(factor * factor, estate.orchard.plots[estate.chosen].at)
}

pub view Stage() {
  <section class="stage" aria-label="The orchard">
    <canvas
      role="img"
      aria-label="A hundred thousand farms, hanging in the trees of a silver orchard"
      tabindex="0"
      on.keydown={press(event)}
      on.mount={attach(element)}
      on.pointerdown={if event.button == 0 { @pointers.press(event) }}
      on.pointermove={if @pointers.move(event) is some(motion) { viewpoint.steer(motion) }}
      on.pointerup={if @pointers.lift(event) { tap(event) }}
      on.pointercancel={@pointers.cancel(event)}
      on.wheel.prevent={viewpoint.steer(gestures.wheel(event, always_zooms: true))}
    ></canvas>
    <buttons.Buttons
      can_zoom_in={true}
      can_zoom_out={not viewpoint.is_overview}
      on.zoom={zoom(value)}
    />
    <p class="news" role="status">{estate.news}</p>
    if not estate.moves.is_empty() {
      <button class="small put-back" on.click={estate.put_all_back()}>
        <Icon name={icons.undo_2}/>"Put back {estate.moves.size.with_noun("comma", "commas")}"
      </button>
    }
  </section>
}
