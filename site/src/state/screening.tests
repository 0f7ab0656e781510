// A film keeps its place in the story when its comma moves.
import test_tabs { BrowserTab, css, wait }
import ../driving { aim_at, film_slider, hold_comma, open_still }
import ../film/cards
import ../rules/fate { fate_of }
import ../rules/will { Comma }

with test_tabs

fn card_begins(tab: BrowserTab, words: Str) -> Bool {
  tab.texts(css(".title-card p")).any(card => card.starts_with(words))
}

test "a move while the pear tree is being saved shows who saves it instead" {
  tab = open_still("/?copy=7&view=film", frame_rate: 4)
  tab.click("Pause")
  tab.click(css(".program button", showing: "wraps it in her furs"))
  tab.press_in("The comma", "left")
  expect card_begins(tab, "Mary Ann keeps a lantern under it all night") and tab.is_visible("Play")
  tab.click("Put back 1 comma")
  expect card_begins(tab, "Mary Ann Lee wraps it in her furs") and tab.is_visible("Play")
}

test "a move during the last card shows a shorter film's last card, and plays on" {
  set_time_limit(120s)
  tab = open_still("/?copy=21&view=film", frame_rate: 4)
  tab.click("Pause")
  tab.click(css(".program li:last-child button"))
  tab.click("Play")
  wait(1s)
  tab.press_in("The comma", "left")
  wait(1s)
  expect card_begins(tab, "Beside the stump, Rose makes her own will") and tab.is_visible("Pause")
  wait(10s)
  expect tab.is_visible("The End")
}

test "a film that has ended stays at its end, though the new one is longer" {
  set_time_limit(120s)
  tab = open_still("/?copy=7&view=film", frame_rate: 4)
  tab.click("Pause")
  tab.click(css(".program li:last-child button"))
  tab.click("Play")
  wait(11s)
  tab.press_in("The comma", "left")
  expect tab.is_visible("The End")
  tab.click("Play again")
  expect tab.texts(css(".year")) == ["1888"] and tab.is_visible("Pause")
}

test "a move by way of a life with no room given comes back to the room" {
  set_time_limit(120s)
  tab = open_still("/?copy=274&view=film", frame_rate: 4)
  tab.click("Pause")
  midway = "{reel.card_frame(5) + 130}"
  playing = css(".program [aria-current=true]")
  tab.type(film_slider, midway)
  expect tab.has_text(playing, "Mary Ann Lee gives Lee a room")
  tab.press_in("The comma", "left")
  expect card_begins(tab, "A man comes to tune the piano")
  tab.press_in("The comma", "left")
  expect tab.has_text(playing, "Mary gives Mary Ann Lee a room")
    and tab.value(film_slider) == midway
  tab.press_in("The comma", "end")
  expect tab.has_text(playing, "Mary Ann Lee gives Lee a room") and tab.value(film_slider) == midway
}

// The order of a story's parts. It's kept apart from the code's on
// purpose.
table rank(scene: story.Scene) -> Int {
  :reading                     => 0
  :parting                     => 1
  :venture                     => 2
  :letter                      => 3
  :success or :failure         => 4
  :room_given(_)               => 5
  :courtship                   => 6
  :peril                       => 7
  :pear_saved(_) or :pear_lost => 8
  :war                         => 9
  :rose_takes_in(guest)        => if guest.is_family { 13 } else { 10 }
  :funeral or :dance           => 11
  :knock                       => 12
  :turned_away or :too_proud   => 13
  :replanting                  => 14
  :finale                      => 15
}

fn ranks(number: Int, comma: Comma) -> List<Int> {
  story.scenes(fate_of(number - 1, comma)).map(rank)
}

// Where a film belongs that was at frame `at` when its scenes changed from `before` to `after`.
fn frame_after_move(at: Int, before: [Int], after: [Int]) -> Int {
  if at < 40 { return at }
  if at == 40 + 180 * before.size { return 40 + 180 * after.size }
  part = before[(at - 40) / 180]
  start = 40 + 180 * after.count(other => other < part)
  if after.has(part) { start + (at - 40) % 180 } else { start }
}

fn move_comma(tab: BrowserTab, to: Comma) {
  tab.press_in("The comma", match to {
    :after_mary => "home"
    :after_ann => if tab.attribute("The comma", "aria-valuenow") == "0" { "right" } else { "left" }
    :after_lee => "end"
  })
}

// After Mary, No. 274 has every part, and its three lives have all three answers to the knock.
// No. 7's other lives are longer than its first, and in one of them the scheme pays.
test "from every scene, and from either end, moves in a row keep to the part where they began" {
  set_time_limit(240s)
  (number, first, far) =
    each((274, Comma.after_mary, Comma.after_lee), (7, :after_lee, :after_mary))
  tab = open_still("/?copy={number}&view=film", frame_rate: 4)
  tab.click("Pause")
  move_comma(tab, first)
  before = ranks(number, first)
  moments = List.filled_by(before.size, turn => reel.card_frame(turn) + [0, 50, 170, 120][turn % 4])
  for at in moments + [20, reel.last_frame(before.size)] {
    tab.type(film_slider, "{at}")
    for comma in [Comma.after_ann, far, first] {
      move_comma(tab, comma)
      expect tab.value(film_slider) == "{frame_after_move(at, before, ranks(number, comma))}"
      expect not tab.is_visible("Pause")
    }
  }
}

test "a drag keeps to the first part too, until the film plays on or I seek" {
  set_time_limit(120s)
  tab = open_still("/?copy=274&view=film", frame_rate: 4)
  tab.click("Pause")
  playing = css(".program [aria-current=true]")
  tab.click(css(".program button", showing: "gives Lee a room"))
  hold_comma(tab, :after_ann)
  expect card_begins(tab, "A man comes to tune the piano")
  aim_at(tab, :after_mary)
  tab.pointer_up()
  expect card_begins(tab, "Mary gives Mary Ann Lee a room")

  tab.press_in("The comma", "right")
  tab.click(each("Play", playing))
  wait(1s)
  tab.press_in("The comma", "left")
  expect tab.texts(css(".title-card p")) == [cards.words(fate_of(273, :after_mary), :courtship)]
}
