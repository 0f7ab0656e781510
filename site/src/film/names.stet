// The family's names, which are written on the ground beneath them in two rows.
import browser
import ../rules/people { Person }
import ../tints { Tint }
import ./actors { Actor }
import ./farmhouse
import ./ink { Pen }

// Type is this size in the film's units, unless that would be fewer pixels than the least. Letters
// are a little shorter than their type, so that leaves them 10 pixels high.
const usual_size = 13.0
const least_pixels = 11.5

// How many pixels of ground both rows take in the smallest type.
pub const least_depth = 33.0

// `x` is the middle of the name, and `width` includes the space round it.
data Label { who: Person, x: F64, width: F64 }

// `scale` is how many pixels there are to one of the film's units.
pub fn draw(pen: Pen, cast: [Actor], tint: Tint, scale: F64) {
  size = max(usual_size, least_pixels / scale)
  pen.font = "italic {size}px Georgia, 'Liberation Serif', serif"
  pen.text_align = :center
  for row in 0..2 {
    for label in labels_in(row, cast, who => pen.measure_text(who.called).width + 0.8 * size) {
      pen.fill_style = (if label.who == :rose { tints.rose } else { tint }).css(light: 0.9)
      pen.fill_text(label.who.called, label.x, 7.0 + size + F64(row) * (size + 1.0))
    }
  }
}

// Neighbors take the rows in turn.
fn labels_in(row: Int, cast: [Actor], width_of: fn(Person) -> F64) -> List<Label> {
  var labels = List<Label>()
  for place, actor in cast {
    if place % 2 == row and actor.who.is_family and not farmhouse.hides(actor.x) {
      labels.push(Label { who: actor.who, x: actor.x, width: width_of(actor.who) })
    }
  }

  spread(labels.sorted_by(label => label.x))
}

// Names that collide could all give way to the right, or all to the left. Halfway between the two,
// they're still apart, and each has gone half as far.
fn spread(labels: [Label]) -> List<Label> {
  var rightward = labels.map(label => label.x), leftward = labels.map(label => label.x)
  for at in 1..labels.size {
    rightward[at] = max(rightward[at], rightward[at - 1] + spacing(labels[at - 1], labels[at]))
  }

  for at in reverse 1..labels.size {
    leftward[at - 1] = min(leftward[at - 1], leftward[at] - spacing(labels[at - 1], labels[at]))
  }

  List.filled_by(labels.size, at => Label { ..labels[at], x: (leftward[at] + rightward[at]) / 2.0 })
}

fn spacing(one: Label, next: Label) -> F64 { (one.width + next.width) / 2.0 }
