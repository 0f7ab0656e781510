// A control on the page as it was at one moment, to tell later whether it's still there.
import browser
import ../vector { Vector }

// A press on anything inside one of these is a press on the whole.
const wholes = "button, label, [role=slider], [role=option]"

// A button that has two jobs says in `data-job` which it has now, and counts as two controls.
pub type Control { element: Element, job: Text?, middle: Vector }

pub fn Control.under(event: Event) -> Control? {
  target = try event.target_element
  Control(target.closest(wholes) else target)
}

fn Control.new(element: Element) -> Control {
  box = element.get_bounding_client_rect()
  Control {
    element,
    job: element.get_attribute("data-job"),
    middle: Vector(box.x + box.width / 2.0, box.y + box.height / 2.0),
  }
}

pub fn Control.is_same_as(self, other: Control) -> Bool {
  @element.is_same_node(other.element) and @job == other.job
}

// An element that has been removed or hidden has an empty box in the window's corner.
pub fn Control.is_in_place(self) -> Bool {
  now = Control(@element)
  now.job == @job and now.middle.distance_to(@middle) < 1.0
}
