// Tells the second half of a double press from a single press, and keeps it from whatever has taken
// the first one's place. It hears every press before any control does. README.md gives the rule,
// under “Double presses”.
import browser
import ../vector { Vector }
import ./control { Control }

// A second half goes down this soon after the first one's release, and within this many pixels of
// where that went down.
const longest_gap = 500ms
const furthest_slip = 24.0

// How far the latest press has got. A third or a fourth press is a second half too.
type Phase =
  | idle             // It's too long ago to have a second half.
  | first_half       // It's down, and isn't a second half.
  | just_ended       // The next press may be its second half.
  | second_half      // It has gone down as a second half, and has had no click yet.
  | second_released  // The same, but it has just come up, so a third may follow.

type Step = down_nearby | down_elsewhere | up | click | time_up

// A finger's click comes some time after its release, or never, so only the click or the next press
// ends a second half.
table phase_after(phase: Phase, step: Step) -> Phase {
  :just_ended or :second_released  | :down_nearby                    => :second_half
  _                                | :down_nearby or :down_elsewhere => :first_half
  :second_half or :second_released | :up                             => :second_released
  _                                | :up or :click                   => :just_ended
  :second_released                 | :time_up                        => :second_half
  _                                | :time_up                        => :idle
}

// What a press is for. A control is kept as it was when it was pressed.
type Aim = control(Control?) | farm(id: Int, canvas: Control?)

fn Aim.of_second_half(self, event: MouseEvent) -> Aim {
  match self {
    // It's for the same farm wherever it lands, since the orchard may have shifted.
    :farm(_, _) => self

    // The first half's control has gone, moved or become another, and nothing else may have it.
    :control(some(first)) if not first.is_in_place() => self

    // Nothing has taken that control's place, so a press on it or on a neighbor counts.
    :control(_) => :control(Control.under(event))
  }
}

fn Aim.pressed(self) -> Control? {
  match self {
    :control(pressed) | :farm(_, pressed) => pressed
  }
}

// Whether the press is kept from every control but the one that it's for.
table is_confined(phase: Phase, aim: Aim) -> Bool {
  :second_half or :second_released | _           => true

  // A finger's click goes to whatever is there once its tap has picked the farm or begun the film.
  :just_ended                      | :farm(_, _) => true
  _                                | _           => false
}

data Press { phase: Phase, down_at: Vector, aim: Aim }

var latest = Press { phase: :idle, down_at: Vector {}, aim: :control(none) }

pub live is_second_half = @latest.phase is :second_half | :second_released

pub fn listen() {
  document.on_pointerdown(event => go_down(event), capture: true)
  document.on_mousedown(event => stop_if_stray(event), capture: true)
  document.on_pointerup(event => come_up(event), capture: true)
  document.on_click(event => finish(event), capture: true)
}

// A slider follows a touch even if its press was stopped. To hear touches everywhere would hold up
// every scroll.
pub fn listen_to_slider(slider: HTMLElement) {
  slider.on_touchstart(event => stop_if_stray(event), passive: false)
}

pub fn note_farm(id: Int) { @latest.aim = :farm(id, @latest.aim.pressed()) }

// The farm that the first half picked, unless this release is the end of a drag.
pub fn farm_pressed_again(release: MouseEvent) -> Int? {
  if @latest.aim is :farm(id, _) and is_nearby(release) { id } else { none }
}

fn go_down(event: MouseEvent) {
  time_the_gap.stop()
  advance(if event.button == 0 and is_nearby(event) { :down_nearby } else { :down_elsewhere })
  @latest.down_at = Vector(event.client_x, event.client_y)
  @latest.aim = if @is_second_half {
    @latest.aim.of_second_half(event)
  } else {
    :control(Control.under(event))
  }

  stop_if_stray(event)
}

fn come_up(event: MouseEvent) {
  // A press that has gone elsewhere was a drag, which is for no farm.
  if not is_nearby(event) { @latest.aim = :control(@latest.aim.pressed()) }
  advance(:up)
  time_the_gap()
}

fn finish(click: MouseEvent) {
  // A click that comes from a key has no count, and is no part of a press.
  if click.detail == 0 { return }
  stop_if_stray(click)
  advance(:click)

  // A finger's click may come a frame after its release.
  time_the_gap()
}

// The time begins once the page is drawn again, so that a slow one doesn't use it up.
action time_the_gap() {
  restart if running

  _ = await Window.next_frame()
  await sleep(longest_gap)
  advance(:time_up)
}

fn advance(step: Step) { @latest.phase = phase_after(@latest.phase, step) }

fn is_nearby(event: MouseEvent) -> Bool {
  Vector(event.client_x, event.client_y).distance_to(@latest.down_at) <= furthest_slip
}

fn stop_if_stray(event: Event) {
  if not is_confined(@latest.phase, @latest.aim) { return }
  meant = @latest.aim.pressed() else return
  if Control.under(event) is some(hit) and not hit.is_same_as(meant) {
    event.prevent_default()
    event.stop_propagation()
  }
}
