// The sentence in the chosen copy of the will, with a comma that can be dragged or moved by key.
import page
import ../rules/commas { Move }
import ../rules/will { Comma }
import ../state/drag
import ../state/estate

// How far past the first and last places the comma may be pulled, in pixels.
const overshoot = 70.0

fn begin_drag(event: PointerEvent) {
  if event.button != 0 or drag.is_under_way { return }
  drag.begin(event.id)
  pull(event)
}

fn pull(event: PointerEvent) {
  if event.id != drag.pointer { return }
  place = Comma.all.min_by(place => (event.client_x - middle_of(place)).abs())
    else panic("a comma has places")
  drag.pull(place, (event.client_x - middle_of(place)).clamp(-overshoot, overshoot))
}

fn middle_of(place: Comma) -> F64 {
  box = page.rect("#place-{place.name}") else panic("the sentence has a place for each comma")
  box.x + box.width / 2.0
}

fn press(event: KeyEvent) {
  if event.alt or event.ctrl or event.meta { return }
  match event.key {
    "ArrowLeft" | "ArrowDown" => step(Comma.all.get(Int(estate.comma) - 1) else estate.comma)
    "ArrowRight" | "ArrowUp" => step(Comma.all.get(Int(estate.comma) + 1) else estate.comma)
    "Home" => step(:after_mary)
    "End" => step(:after_lee)
    "Escape" if drag.is_under_way => drag.call_off()
    else => return
  }

  event.prevent_default()
  event.stop_propagation()
}

// A key that's pressed during a drag is part of it.
fn step(to: Comma) {
  if drag.is_under_way {
    drag.pull(to, drag.offset)
  } else {
    estate.move_comma(Move { id: estate.chosen, to })
  }
}

pub view Sentence() {
  <div
    class="sentence"
    class.dragging={drag.is_under_way}
    role="slider"
    tabindex="0"
    aria-label="The comma"
    aria-valuemin="0"
    aria-valuemax="2"
    aria-valuenow={Int(estate.comma)}
    aria-valuetext="After {estate.comma.follows}: {estate.comma.sentence}"
    on.pointerdown={begin_drag(event)}
    on.pointermove={pull(event)}
    on.pointerup={if event.id == drag.pointer { drag.let_go() }}
    on.pointercancel={drag.call_off()}
    on.keydown={press(event)}
  >
    for index, word in will.words key index {
      <span>{word}</span>
      if Comma.all.get(index) is some(place) {
        <span class="place" id="place-{place.name}">
          if place == estate.comma {
            <b class="comma" style.left="{drag.offset}px">","</b>
          }
        </span>
      }
      " "
    }
  </div>
}
