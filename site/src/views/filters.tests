import test_tabs { css }
import ../clerks
import ../driving {
  choice_counts, farms_found, guest_field, open_still, reading_counts, reading_shown, story_counts,
}
import ../rules/commas { Move }
import ../rules/fate { fate_of }
import ../rules/story
import ../slow_counts { films_where, houses_a_relative, saves_the_tree }

with test_tabs

test "each filter's number is the number of films that show it" {
  set_time_limit(120s)
  tab = open_still("/")
  all = clerks.as_copied().commas
  expect farms_found(tab) == "100,000"
  expect choice_counts(tab)
    == Comma.all.map(comma => all.count(it => it == comma).with_commas()) + [
      films_where(all, saves_the_tree),
      films_where(all, houses_a_relative),
      films_where(all, film => film.has(:turned_away)),
      films_where(all, film => film.has(:success)),
    ]
}

test "filters combine, follow a comma that's moved, and come back with it" {
  set_time_limit(120s)
  tab = open_still("/")
  tab.click("The pear tree survived")
  promised = story_counts(tab)[1]
  tab.click("Someone left out was given a room anyway")
  expect farms_found(tab) == promised
  expect promised == films_where(
    clerks.as_copied().commas,
    film => saves_the_tree(film) and houses_a_relative(film),
  )
  tab.press_in("The comma", "home")
  moved = clerks.as_copied().commas_after([Move { id: 6, to: :after_mary }])
  expect farms_found(tab) != promised
  expect farms_found(tab)
    == films_where(moved, film => saves_the_tree(film) and houses_a_relative(film))
  tab.press_in("The comma", "end")
  expect farms_found(tab) == promised
}

test "only the farms that pass stay lit" {
  set_time_limit(120s)
  tab = open_still("/")
  tab.click("The pear tree survived")
  wanted = List.filled_by(7, id => saves_the_tree(story.scenes(fate_of(id, :after_lee))))
  expect wanted.has(true) and wanted.has(false)
  expect List.filled_by(7, id => reading_shown(tab, id) != "dark") == wanted
}

test "with two filters on, a farm is lit only if it passes both, even after a move" {
  set_time_limit(120s)
  tab = open_still("/?copy=1")
  tab.click("The pear tree survived")
  tab.click("The great scheme paid")
  tab.press_in("The comma", "left")
  films = List.filled_by(8, id => story.scenes(fate_of(id, :after_ann)))
  kinds = films.map(film => (saves_the_tree(film), film.has(:success)))
  expect kinds.has((true, true)) and kinds.has((true, false)) and kinds.has((false, true))
  expect List.filled_by(8, id => reading_shown(tab, id) != "dark")
    == kinds.map(kind => kind == (true, true))
}

test "asking for the impossible says so, and can be cleared" {
  tab = open_still("/")
  tab.type(guest_field, "fiddle")
  tab.press("enter")
  tab.click("Mary Ann, Lee and Rose")
  expect farms_found(tab) == "0" and tab.is_visible(css(".nothing"))
  tab.click("Clear filters")
  expect farms_found(tab) == "100,000" and tab.value(guest_field) == ""
  expect not tab.is_checked("Mary Ann, Lee and Rose")
}

test "a second reading takes the place of the first, and lights as many farms as it said" {
  set_time_limit(120s)
  tab = open_still("/")
  tab.click("The great scheme paid")
  promised = reading_counts(tab)
  tab.click("Mary, Ann Lee and Rose")
  expect reading_counts(tab) == promised and farms_found(tab) == promised[0]
  tab.click("Mary Ann, Lee and Rose")
  expect farms_found(tab) == promised[1] and not tab.is_checked("Mary, Ann Lee and Rose")
  expect tab.is_checked("Mary Ann, Lee and Rose") and tab.is_checked("The great scheme paid")
}

test "the farms that pass are offered in order, going round from the last copy" {
  tab = open_still("/?copy=100000")
  tab.click("The pear tree survived")
  tab.click("Watch one")
  for id, comma in clerks.as_copied().commas[..12] {
    if not saves_the_tree(story.scenes(fate_of(id, comma))) { continue }
    expect tab.texts(css(".program h2")) == ["Forty years at farm No. {id + 1}"]
    tab.click("Watch another")
  }
}
