// The sentence in a copy of the will, with a comma that can be dragged.
import page
import ../rules/will { Comma }

// How far past the first and last places the comma may be pulled, in pixels.
const overshoot = 70.0

// `offset` is how far the pointer has pulled the comma from the place where it now counts.
data Drag { pointer: Int, offset: F64 = 0.0 }

// A drag calls `on.pull` as it goes, and ends with `on.let_go` or `on.call_off`.
pub view Sentence(comma: Comma, on.move: Comma, on.pull: Comma, on.let_go, on.call_off) {
  var drag: Drag? = none

  fn grab(event: PointerEvent) {
    if event.button != 0 or @drag is not none { return }
    @drag = Drag { pointer: event.id }
    follow(event)
  }

  fn follow(event: PointerEvent) {
    held = copy (@drag else return)
    if held.pointer != event.id { return }
    place = Comma.all.min_by(place => (event.client_x - middle_of(place)).abs())
      else panic("a comma has places")
    @drag = Drag {
      ..held,
      offset: (event.client_x - middle_of(place)).clamp(-overshoot, overshoot),
    }

    on.pull(place)
  }

  fn release(event: PointerEvent) {
    if @drag?.pointer != event.id { return }
    @drag = none
    on.let_go()
  }

  fn abandon() {
    if @drag.take() is not none { on.call_off() }
  }

  // A key that's pressed during a drag is part of it.
  fn step(to: Comma) {
    if @drag is none { on.move(to) } else { on.pull(to) }
  }

  fn press(event: KeyEvent) {
    if event.alt or event.ctrl or event.meta { return }
    match event.key {
      "ArrowLeft" | "ArrowDown" => step(Comma.all.get(Int(comma) - 1) else comma)
      "ArrowRight" | "ArrowUp" => step(Comma.all.get(Int(comma) + 1) else comma)
      "Home" => step(:after_mary)
      "End" => step(:after_lee)
      "Escape" if @drag is not none => abandon()
      else => return
    }

    event.prevent_default()
    event.stop_propagation()
  }

  <div
    class="sentence"
    class.dragging={@drag is not none}
    role="slider"
    tabindex="0"
    aria-label="The comma"
    aria-valuemin="0"
    aria-valuemax="2"
    aria-valuenow={Int(comma)}
    aria-valuetext="After {comma.follows}: {comma.sentence}"
    on.pointerdown={grab(event)}
    on.pointermove={follow(event)}
    on.pointerup={release(event)}
    on.pointercancel={abandon()}
    on.keydown={press(event)}
  >
    for index, word in will.words key index {
      <span>{word}</span>
      if Comma.all.get(index) is some(place) {
        <span class="place" id="place-{place.name}">
          if place == comma {
            <b class="comma" style.left="{@drag?.offset else 0.0}px">","</b>
          }
        </span>
      }
      " "
    }
  </div>
}

fn middle_of(place: Comma) -> F64 {
  box = page.rect("#place-{place.name}") else panic("the sentence has a place for each comma")
  box.x + box.width / 2.0
}
