import test_tabs { BrowserTab, TestColor, css, wait }
import ../driving { canvas, film_slider, frame, open_still }
import ../rules/fate { fate_of }
import ../rules/story
import ../rules/will { Comma }
import ./actors { standing }
import ./reel
import ./staging

test "names that have room stay under their puppets, and two that collide give way equally" {
  cast = [standing(:mary, -100.0), standing(:lee, -110.0), standing(:rose, -120.0)]
  expect labels_in(0, cast, _ => 10.0).map(label => label.x) == [-120.0, -100.0]
  expect labels_in(0, cast, _ => 50.0).map(label => label.x) == [-135.0, -85.0]
  expect labels_in(1, cast, _ => 50.0).map(label => label.x) == [-110.0]
}

// Each of the family who is outdoors has a name that's clear of the others, and close to them.
fn expect_legible(cast: [Actor], letter_width: F64) {
  var named = Set<Person>()
  for row in 0..2 {
    labels = labels_in(row, cast, who => letter_width * F64(who.called.size + 2))
    for at, label in labels {
      named.add(label.who)
      expect labels[..at].all(
        left => left.x + left.width / 2.0 < label.x - label.width / 2.0 + 1e-6
      )
      expect cast.any(
        actor => actor.who == label.who and (actor.x - label.x).abs() < 7.0 * letter_width
      )
    }
  }

  outdoors = cast.filter(actor => actor.who.is_family and not farmhouse.hides(actor.x))
  expect named == Set.of(outdoors.map(actor => actor.who))
}

// A letter is some 6 units wide on a large screen, and 24 in a wide shot on the smallest phone.
test "no two names overlap at any moment of any scene, in type of any size" {
  set_time_limit(120s)
  letter_width = each(6.0, 14.0, 24.0)
  for n in 0..90 {
    fate = fate_of(n / 3, Comma.all[n % 3])
    for scene in story.scenes(fate) {
      for step in 0..=30 {
        expect_legible(staging.shot(fate, scene, F64(step) / 30.0).cast, letter_width)
      }
    }
  }
}

// The lines of pixels, from `top` down, that have lettering within 30 pixels of `x`.
fn lettered_lines(tab: BrowserTab, x: F64, top: F64) -> List<F64> {
  across = List.filled_by(60, step => (x - 30.0).floor() + F64(step))
  List.filled_by(16, step => top.floor() + F64(step)).filter(y => across.any(at => {
    TestColor { r, g, b, .. } = tab.color_at(canvas(), at, y)
    r + g + b > 100
  }))
}

// Mary Ann Lee is in the second row as the will is read, 30 units right of the picture's middle.
test "on a phone, either way up, a name is 10 pixels high and clear of the controls"
    with test_tabs {
  set_time_limit(240s)
  tab = open_still("/?view=film")
  tab.click("Pause")
  tab.type(film_slider, "{reel.card_frame(1) - 10}")
  for (width, height) in [(280, 650), (390, 800), (800, 360)] {
    tab.resize(width, height)
    wait(50ms)
    size = frame(tab)
    unit = min(size.x / 1.7, size.y / 0.95) * 0.42 / 300.0
    controls = tab.bounding_box(css(".controls")).y - tab.bounding_box(canvas()).y
    ground = min(size.y / 2.0 + 240.0 * unit, controls - least_depth)
    lines = lettered_lines(tab, size.x / 2.0 + 30.0 * 1.45 * unit, ground + 16.0)
    expect 10 <= lines.size <= 13 and lines.all(y => y <= controls)
  }
}
