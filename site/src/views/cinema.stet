// What's laid over and beside a film: its title cards, its controls and its program.
import browser
import icons { Icon }
import page
import ../film/cards
import ../film/reel
import ../rules/story
import ../state/double_press
import ../state/estate
import ../state/pianist
import ../state/screening

live year = story.year(screening.fate, screening.scene)
live has_ended = screening.frame == screening.last_frame

pub view TitleCard() {
  <div class="titles reading-{estate.comma.name}" aria-live="polite">
    if screening.iris == 1.0 and screening.instant.card > 0.0 {
      <div class="title-card" style.opacity={screening.instant.card}>
        <time>{@year}</time>
        <p>{cards.words(screening.fate, screening.scene)}</p>
      </div>
    } else if @has_ended {
      <p class="the-end">"The End"</p>
    }
  </div>
}

pub view Controls() {
  <div class="controls">
    <button class="ghost small" aria-label="Back to the orchard" on.click={screening.leave()}>
      <Icon name={icons.arrow_left}/>"Orchard"
    </button>
    <button
      id="play-or-pause"
      class="ghost icon"
      aria-label={
        if screening.is_playing { "Pause" } else if @has_ended { "Play again" } else { "Play" }
      }
      on.click={screening.play_or_pause()}
    >
      if screening.is_playing { <Icon name={icons.pause}/> } else { <Icon name={icons.play}/> }
    </button>
    <input
      type="range"
      aria-label="The forty years"
      aria-valuetext="{@year}"
      min="0"
      max={screening.last_frame}
      step="10"
      value={screening.frame}
      on.input={screening.seek(value)}
      on.mount={double_press.listen_to_slider(element)}
    />
    <span class="year">{@year}</span>
    <button
      class="ghost icon"
      aria-label="Piano"
      aria-pressed={pianist.is_on}
      data-tip="Piano"
      on.click={pianist.toggle()}
    >
      if pianist.is_on { <Icon name={icons.volume_2}/> } else { <Icon name={icons.volume_x}/> }
    </button>
  </div>
}

// Every card of the film, to read at once or to jump to.
pub view Program() {
  // The list follows the film. On a phone it isn't cut off, so the page stays where it is.
  task follow_the_film {
    restart on screening.instant.scene

    await next_draw()
    list = page.rect(".program") else return
    row = page.rect("#scene-{screening.instant.scene}") else return
    if row.y < list.y or row.y + row.height > list.y + list.height {
      Window.scroll_into_view("scene-{screening.instant.scene}")
    }
  }

  <section class="program reading-{estate.comma.name}">
    <h2>"Forty years at farm {estate.number(estate.chosen)}"</h2>
    <ol>
      for index, scene in screening.scenes key index {
        <li id="scene-{index}">
          <button
            class="plain"
            aria-current={index == screening.instant.scene}
            on.click={screening.seek(reel.card_frame(index))}
          >
            <time>{story.year(screening.fate, scene)}</time>
            <span>{cards.words(screening.fate, scene)}</span>
          </button>
        </li>
      }
    </ol>
  </section>
}
