// The filters. Beside each is the number of farms that would be lit with it on.
import icons { Icon }
import widgets/combobox
import ../rules/census { Wish }
import ../rules/guest_search
import ../rules/people
import ../rules/will { Comma }
import ../state/estate
import ../state/screening
import ../state/search

pub view Filters() {
  <div class="filters">
    <fieldset>
      <legend>"The will reads"</legend>
      for comma in Comma.all {
        <div class="reading reading-{comma.name}">
          <Choice wish={:reading(comma)} label={comma.sentence}/>
        </div>
      }
    </fieldset>
    <fieldset>
      <legend>"In the next forty years"</legend>
      <Choice wish={:pear_survived} label="The pear tree survived"/>
      <Choice wish={:room_for_the_left_out} label="Someone left out was given a room anyway"/>
      <Choice wish={:turned_away} label="Someone was turned away"/>
      <Choice wish={:prospered} label="The great scheme paid"/>
    </fieldset>
    <fieldset>
      <legend>"Rose took in"</legend>
      <GuestSearch/>
    </fieldset>
  </div>
}

pub view Found() {
  fn watch_next() {
    // Not every browser takes the focus from the search field when a button is pressed.
    search.settle_guest()

    // That guest may have left no farm to watch.
    next = search.filter.next_after(estate.chosen, estate.fates) else return
    screening.watch(next)
  }

  <footer>
    <p class="found" role="status">
      <b>{search.found.with_commas()}</b>
      if search.found == 1 { " farm" } else { " farms" }
    </p>
    if not search.filter.wishes.is_empty() {
      <button class="ghost small" on.click={search.clear()}>
        <Icon name={icons.x}/>"Clear filters"
      </button>
    }
    if search.found == 0 {
      <p class="nothing">"That never happened, in any copy. Try asking for less."</p>
    }
    <button class="next" disabled={search.found == 0} on.click={watch_next()}>
      if screening.is_watching { "Watch another" } else { "Watch one" }
    </button>
  </footer>
}

view Choice(wish: Wish, label: Str) {
  live count = search.count_with(wish)

  <label class="choice">
    <input
      type="checkbox"
      aria-label={label}
      checked={search.filter.wishes.has(wish)}
      on.change={search.toggle(wish)}
    />
    <span>{label}</span>
    <span class="count">{@count.with_commas()}</span>
  </label>
}

// This is a Combobox put together from its pieces, since a whole one doesn't say where its arrows
// are.
view GuestSearch() {
  live offered = guest_search.guests_matching(search.guest_words)
  live list = combobox.choices(@offered, mode: :auto_highlight, on.pick: search.pick_guest(value))

  fn press(event: KeyEvent) {
    if @list.press(event) {
      search.move_to_guest(
        if @list.is_showing { @list.active.map(at => @offered[at]) } else { none }
      )
    }
  }

  <input
    type="text"
    role="combobox"
    autocomplete="off"
    aria-label="Whom Rose took in"
    aria-autocomplete="list"
    aria-expanded={@list.is_showing}
    aria-controls={@list.id}
    aria-activedescendant={@list.active_id}
    placeholder="Lee? A foundling? The clerk?"
    value={search.guest_words}
    on.input={
      search.type_guest(value)
      @list.start_over()
    }
    on.click={@list.open()}
    on.keydown={press(event)}
    on.blur={
      @list.close()
      search.settle_guest()
    }
  />
  <combobox.Listbox list={@list} no_options="Nobody like that came up the lane.">
    view row(guest) { <Guest guest={guest}/> }
  </combobox.Listbox>
}

view Guest(guest: people.Person) {
  live count = search.count_with(:rose_took_in(guest))

  <span class="guest"><span>{guest.called}</span><small>{guest.about}</small></span>
  <span class="count">{@count.with_commas()}</span>
}
