import test_tabs { css, role }
import ../clerks
import ../driving {
  choice_counts, farms_found, guest_counts, guest_field, guests_offered, open_still, pear_count,
  reading_counts, reading_shown, story_counts,
}
import ../rules/commas { Move }
import ../rules/fate { fate_of }
import ../rules/story { Scene }

with test_tabs

// Counts the slow way, by going through the scenes of every film.
fn films_where(all: [Comma], is_wanted: fn([Scene]) -> Bool) -> Text {
  var count = 0
  for id, comma in all {
    if is_wanted(story.scenes(fate_of(id, comma))) { count += 1 }
  }

  count.with_commas()
}

fn saves_the_tree(film: [Scene]) -> Bool { film.any(scene => scene is :pear_saved(_)) }

fn houses_a_relative(film: [Scene]) -> Bool {
  people.family.any(who => film.has(:room_given(who)) or film.has(:rose_takes_in(who)))
}

test "each filter's number is the number of films that show it" {
  set_time_limit(120s)
  tab = open_still("/")
  all = clerks.as_copied().commas
  expect farms_found(tab) == "100,000"
  expect choice_counts(tab)
    == Comma.all.map(comma => all.count(it => it == comma).with_commas()) + [
      films_where(all, saves_the_tree),
      films_where(all, houses_a_relative),
      films_where(all, film => film.has(:turned_away)),
      films_where(all, film => film.has(:success)),
    ]
}

test "filters combine, follow a comma that's moved, and come back with it" {
  set_time_limit(120s)
  tab = open_still("/")
  tab.click("The pear tree survived")
  promised = story_counts(tab)[1]
  tab.click("Someone left out was given a room anyway")
  expect farms_found(tab) == promised
  expect promised == films_where(
    clerks.as_copied().commas,
    film => saves_the_tree(film) and houses_a_relative(film),
  )
  tab.press_in("The comma", "home")
  moved = clerks.as_copied().commas_after([Move { id: 6, to: :after_mary }])
  expect farms_found(tab) != promised
  expect farms_found(tab)
    == films_where(moved, film => saves_the_tree(film) and houses_a_relative(film))
  tab.press_in("The comma", "end")
  expect farms_found(tab) == promised
}

test "only the farms that pass stay lit" {
  set_time_limit(120s)
  tab = open_still("/")
  tab.click("The pear tree survived")
  wanted = List.filled_by(7, id => saves_the_tree(story.scenes(fate_of(id, :after_lee))))
  expect wanted.has(true) and wanted.has(false)
  expect List.filled_by(7, id => reading_shown(tab, id) != "dark") == wanted
}

test "with two filters on, a farm is lit only if it passes both, even after a move" {
  set_time_limit(120s)
  tab = open_still("/?copy=1")
  tab.click("The pear tree survived")
  tab.click("The great scheme paid")
  tab.press_in("The comma", "left")
  films = List.filled_by(8, id => story.scenes(fate_of(id, :after_ann)))
  kinds = films.map(film => (saves_the_tree(film), film.has(:success)))
  expect kinds.has((true, true)) and kinds.has((true, false)) and kinds.has((false, true))
  expect List.filled_by(8, id => reading_shown(tab, id) != "dark")
    == kinds.map(kind => kind == (true, true))
}

test "a search finds whom Rose takes in, and editing it lets the guest go" {
  set_time_limit(120s)
  tab = open_still("/")
  tab.type(guest_field, " LEE")
  expect guests_offered(tab) == ["Lee", "Ann Lee", "Mary Ann Lee"]
  lees = films_where(clerks.as_copied().commas, film => film.has(:rose_takes_in(:lee)))
  expect guest_counts(tab)[0] == lees
  tab.press("enter")
  expect tab.value(guest_field) == "Lee" and farms_found(tab) == lees
  tab.type(guest_field, "the bishop")
  expect tab.count(role(:option)) == 0 and farms_found(tab) == "100,000"
}

test "a search for “the soldier” finds him, and so does one that's typed as the field suggests" {
  tab = open_still("/")
  tab.type(guest_field, "the soldier")
  expect guests_offered(tab) == ["a soldier"]
  tab.type(guest_field, "A foundling?")
  expect guests_offered(tab) == ["a foundling"]
}

test "asking for the impossible says so, and can be cleared" {
  tab = open_still("/")
  tab.type(guest_field, "fiddle")
  tab.press("enter")
  tab.click("Mary Ann, Lee and Rose")
  expect farms_found(tab) == "0" and tab.is_visible(css(".nothing"))
  tab.click("Clear filters")
  expect farms_found(tab) == "100,000" and tab.value(guest_field) == ""
  expect not tab.is_checked("Mary Ann, Lee and Rose")
}

test "the number beside each guest heeds the filters and a moved comma, and is what picking gives" {
  set_time_limit(120s)
  tab = open_still("/?moved=7.Ann")
  tab.click("The pear tree survived")
  tab.click("The great scheme paid")
  tab.type(guest_field, "lee")
  all = clerks.as_copied().commas_after([Move { id: 6, to: :after_ann }])
  counts = [people.Person.lee, :ann_lee, :mary_ann_lee].map(
    guest => films_where(
      all,
      film => saves_the_tree(film) and film.has(:success) and film.has(:rose_takes_in(guest)),
    )
  )
  expect guest_counts(tab) == counts
  tab.click(css(".guest > span", text: "Ann Lee"))
  expect farms_found(tab) == counts[1]

  // The other numbers heed the guest in turn.
  expect pear_count(tab) == counts[1]
}

test "a second reading takes the place of the first, and lights as many farms as it said" {
  set_time_limit(120s)
  tab = open_still("/")
  tab.click("The great scheme paid")
  promised = reading_counts(tab)
  tab.click("Mary, Ann Lee and Rose")
  expect reading_counts(tab) == promised and farms_found(tab) == promised[0]
  tab.click("Mary Ann, Lee and Rose")
  expect farms_found(tab) == promised[1] and not tab.is_checked("Mary, Ann Lee and Rose")
  expect tab.is_checked("Mary Ann, Lee and Rose") and tab.is_checked("The great scheme paid")
}

test "the farms that pass are offered in order, going round from the last copy" {
  tab = open_still("/?copy=100000")
  tab.click("The pear tree survived")
  tab.click("Watch one")
  for id, comma in clerks.as_copied().commas[..12] {
    if not saves_the_tree(story.scenes(fate_of(id, comma))) { continue }
    expect tab.texts(css(".program h2")) == ["Forty years at farm No. {id + 1}"]
    tab.click("Watch another")
  }
}
