// The sheet that sets the chosen farm's three lives side by side.
import icons { Icon }
import ../film/lives { Row }
import ../rules/story
import ../rules/will { Comma }
import ../state/estate
import ../state/screening
import ../state/sheet
import ./outlook { Outlook }

const opener_id = "its-three-lives"
const lives_id = "lives"

pub view Opener() {
  <button
    id={opener_id}
    class="opener"
    aria-expanded={sheet.is_open}
    on.click={if sheet.is_open { sheet.close() } else { open() }}
  >
    <Icon name={icons.columns_3}/>"Its three lives"
  </button>
}

fn open() {
  sheet.open()
  give_focus(lives_id)
}

fn close() {
  sheet.close()
  give_focus(opener_id)
}

// On a low screen, the desk and the stage don't both fit.
fn give_focus(id: Str) {
  Window.focus(id)
  Window.scroll_into_view("stage")
}

pub view Sheet() {
  live rows = lives.rows(estate.chosen)

  <div
    class="three-lives"
    on.keydown.escape={
      event.stop_propagation()
      close()
    }
  >
    <header>
      <button class="ghost small" on.click={close()}><Icon name={icons.x}/>"Close"</button>
      <h2 id="lives-title">"The three lives of " <em>{estate.number(estate.chosen)}</em></h2>
    </header>
    <div id={lives_id} class="lives" role="region" aria-labelledby="lives-title" tabindex="0">
      <table>
        <thead>
          <tr class="sentences">
            <th scope="col" class="margin"><span class="sr-only">"Year"</span></th>
            for comma in Comma.all {
              <th scope="col" class="reading-{comma.name}" aria-current={comma == estate.comma}>
                {comma.sentence}
              </th>
            }
          </tr>
          <tr class="outlooks">
            <td class="margin">{story.last_year}</td>
            for comma in Comma.all {
              <td class="reading-{comma.name}"><Whose comma={comma}/><Outlook comma={comma}/></td>
            }
          </tr>
        </thead>
        <tbody>
          for row in @rows { <Cards row={row}/> }
        </tbody>
      </table>
    </div>
  </div>
}

view Cards(row: Row) {
  <tr>
    <th scope="row">{row.year}</th>
    if row.shared() is some(words) {
      <td class="shared" colspan="3">
        <p class="whose">"In all three lives"</p>
        <PresentCard part={row.part} words={words}/>
      </td>
    } else {
      for comma in Comma.all {
        <td class="reading-{comma.name}" class.present={comma == estate.comma}>
          <Whose comma={comma}/>
          if row.cards[Int(comma)] is some(words) {
            if comma == estate.comma {
              <PresentCard part={row.part} words={words}/>
            } else {
              <p class="words">{words}</p>
            }
          } else {
            <p class="dash" role="img" aria-label="Not in this life">"—"</p>
          }
        </td>
      }
    }
  </tr>
}

// This shows only where the cells are stacked, and so have no columns to tell them apart.
view Whose(comma: Comma) { <p class="whose">{comma.sentence}</p> }

view PresentCard(part: story.Part, words: Str) {
  <button
    class="plain words"
    on.click={
      screening.play_from(part)
      Window.focus("play-or-pause")
    }
  >
    {words}
  </button>
}
