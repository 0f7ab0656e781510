// Keeps the second half of a double press from whatever has taken the first one's place. It hears
// every press before any control does.
import browser
import ../vector { Vector }
import ./screening

// A second half goes down this soon after the first one's release, and within this many pixels of
// where that went down.
const longest_gap = 500ms
const reach = 24.0

// A press on anything inside one of these is a press on the whole.
const wholes = "button, label, [role=slider], [role=option]"

// A button that has two jobs says in `data-job` which it has now, and counts as two controls.
data Control { element: Element, job: Text?, middle: Vector }

// Where the latest press went down.
var latest = Vector {}

// What the first half went down on, as it was then.
var first: Control? = none

// The farm that the first half was for. The orchard may have shifted since.
var farm: Int? = none

pub var is_second_half = false

pub fn listen() {
  document.on_pointerdown(event => go_down(event), capture: true)
  document.on_mousedown(event => stop_if_stray(event), capture: true)
  document.on_pointerup(event => come_up(event), capture: true)
  document.on_click(event => finish(event), capture: true)
}

// A slider follows a touch even if its press was stopped. To hear touches everywhere would hold up
// every scroll.
pub fn listen_to_slider(slider: HTMLElement) {
  slider.on_touchstart(event => stop_if_stray(event), passive: false)
}

pub fn note_farm(id: Int) { @farm = id }

fn go_down(event: MouseEvent) {
  @is_second_half = wait_for_second_half.running and event.button == 0 and is_near(event)
  @latest = Vector(event.client_x, event.client_y)
  if not @is_second_half { @farm = none }
  wait_for_second_half.stop()

  // While the first control is where it was, nothing has taken its place, and a neighbor counts.
  is_displaced = @farm is not none or (@first is some(control) and not control.is_in_place())
  if not (@is_second_half and is_displaced) { @first = control_of(event) }
  stop_if_stray(event)
}

fn come_up(event: MouseEvent) {
  // A press that has gone elsewhere was a drag.
  if not is_near(event) { @farm = none }
  if @farm is some(id) and not screening.is_watching { screening.watch(id) }
  wait_for_second_half()
}

fn is_near(event: MouseEvent) -> Bool {
  Vector(event.client_x, event.client_y).distance_to(@latest) <= reach
}

// The time begins once the page is drawn again, so that a slow one doesn't use it up.
action wait_for_second_half() {
  restart if running

  _ = await Window.next_frame()
  await sleep(longest_gap)
}

fn finish(click: MouseEvent) {
  // A click that comes from a key has no count, and is no part of a press.
  if click.detail == 0 { return }
  stop_if_stray(click)
  @is_second_half = false

  // A finger's click may come a frame after its release.
  wait_for_second_half()
}

fn stop_if_stray(event: Event) {
  // A finger's click goes to whatever is there once its tap has picked the farm or begun the film.
  is_from_farm = @farm is not none and wait_for_second_half.running
  if not (@is_second_half or is_from_farm) { return }
  if @first is some(control) and control_of(event) is some(hit) and not hit.is_same_as(control) {
    event.prevent_default()
    event.stop_propagation()
  }
}

fn control_of(event: Event) -> Control? {
  target = try event.target_element
  Control(target.closest(wholes) else target)
}

fn Control.new(element: Element) -> Control {
  box = element.get_bounding_client_rect()
  Control {
    element,
    job: element.get_attribute("data-job"),
    middle: Vector(box.x + box.width / 2.0, box.y + box.height / 2.0),
  }
}

fn Control.is_same_as(self, other: Control) -> Bool {
  @element.is_same_node(other.element) and @job == other.job
}

// An element that has been removed or hidden has an empty box in the window's corner.
fn Control.is_in_place(self) -> Bool {
  now = Control(@element)
  now.job == @job and now.middle.distance_to(@middle) < 1.0
}
