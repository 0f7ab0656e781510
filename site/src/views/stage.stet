// The canvas, and the gestures on it.
import browser
import icons { Icon }
import extra/gestures
import extra/zoomable/buttons
import ../orchard/painter
import ../orchard/pressing
import ../state/double_press
import ../state/estate
import ../state/news
import ../state/screening
import ../state/search
import ../state/sheet
import ../state/viewpoint
import ../vector { Vector }
import ./cinema
import ./picture
import ./three_lives

var pointers = gestures.Pointers()

// A press on a farm puts its copy on the desk, or plays its film if it's there already.
fn tap(event: PointerEvent) {
  if screening.is_watching {
    // The second half of a double click mustn't pause the film that the first half began.
    if screening.iris == 1.0 and not double_press.is_second_half { screening.play_or_pause() }
    return
  }

  // A finger's tap comes before the search field's blur, and its guest decides what's lit.
  search.settle_guest()
  pixel = Vector(event.x, event.y)
  id = pressing.farm_at(estate.orchard, viewpoint.camera, pixel, search.passing) else return
  double_press.note_farm(id)
  if id == estate.chosen { screening.watch(id) } else { estate.choose(id) }
}

// A double press plays the farm that its first half picked. The second half may land off the canvas
// or on another farm, so it's heard on the whole page, and before `tap`.
task hear_second_halves {
  document.on_pointerup(event => play_if_pressed_again(event), capture: true)
}

fn play_if_pressed_again(release: MouseEvent) {
  id = double_press.farm_pressed_again(release) else return
  if not screening.is_watching { screening.watch(id) }
}

// The keyboard has no pointer, so Enter chooses the farm that's nearest to the middle of the frame.
fn press(event: KeyEvent) {
  if event.alt or event.ctrl or event.meta { return }
  camera = viewpoint.camera
  if event.key == "Enter" {
    return screening.turn_to(pressing.nearest_farm(estate.orchard, camera.middle))
  }

  gesture = gestures.key(event, camera.frame.x, camera.frame.y) else return
  event.prevent_default()
  screening.steer(gesture)
}

// A farm is some six hundred times nearer than the orchard, so the wheel and the buttons go twice
// as far as they usually would.
fn doubled(zoom: F64) -> F64 { zoom * zoom }

fn turn_wheel(event: PointerEvent) {
  gesture = gestures.wheel(event, always_zooms: true)
  screening.steer(gestures.Motion { ..gesture, scale: doubled(gesture.scale) })
}

// Stet's zoom buttons send a factor of 0 for “Show all”.
fn press_zoom_button(factor: F64) {
  if factor == 0.0 { screening.show_whole_orchard() } else { screening.zoom_by(doubled(factor)) }
}

pub view Stage() {
  <section id="stage" class="stage" class.covered={sheet.is_open} aria-label="The orchard">
    <canvas
      class.watching={screening.is_watching}
      role="img"
      aria-label={
        if screening.is_watching {
          "A silhouette film of one farm"
        } else {
          "A hundred thousand farms, hanging in the trees of a silver orchard"
        }
      }
      tabindex="0"
      on.keydown={press(event)}
      on.mount={picture.attach(element)}
      on.pointerdown={if event.button == 0 { @pointers.press(event) }}
      on.pointermove={if @pointers.move(event) is some(gesture) { screening.steer(gesture) }}
      on.pointerup={if @pointers.lift(event) { tap(event) }}
      on.pointercancel={@pointers.cancel(event)}
      on.wheel.prevent={turn_wheel(event)}
    ></canvas>
    if sheet.is_open {
      <three_lives.Sheet/>
    } else if screening.is_watching {
      <cinema.TitleCard/>
      <cinema.Controls/>
    } else {
      <Hint/>
      <buttons.Buttons
        can_zoom_in={true}
        can_zoom_out={not viewpoint.is_overview}
        on.zoom={press_zoom_button(value)}
      />
    }
    <p class="news" role="status">{news.line}</p>
    if not estate.moves.is_empty() {
      <button class="small put-back" on.click={estate.put_all_back()}>
        <Icon name={icons.undo_2}/>"Put back {estate.moves.size.with_noun("comma", "commas")}"
      </button>
    }
  </section>
}

view Hint() {
  <p class="hint">
    if viewpoint.camera.scale < painter.specks_end {
      "Pick any speck to read its copy." <br/> "Zoom in to find the farm."
    } else {
      "A pink lamp is Rose’s, or a guest’s." <br/> "Press a farm twice to watch it."
    }
  </p>
}
