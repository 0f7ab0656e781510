// And Rose: a hundred thousand copies of one will, and the farm that each of them leaves.
import widgets/tooltips
import ./state/address
import ./state/double_press
import ./state/drag
import ./state/estate
import ./state/memory
import ./state/screening
import ./state/sheet
import ./views/cinema { Program }
import ./views/desk { Desk }
import ./views/filters { Filters, Found }
import ./views/stage { Stage }

// Only moving a comma, letting a dragged one go or putting them all back changes what's remembered.
claim never uses Storage.set except [memory.keep]
claim never uses memory.keep except [estate.move_comma, drag.let_go, estate.put_all_back]

// Only opening the page reads what's remembered.
claim never uses Storage.get except [address.follow]

task open_address { address.follow() }
task hear_presses { double_press.listen() }

// A key that's held down to close the sheet mustn't go on to leave the film.
fn escape(event: KeyEvent) {
  if event.repeat { return }
  if sheet.is_open { sheet.close() } else { screening.leave() }
}

view Page() {
  <main class="dark" on.keydown.escape={escape(event)}>
    <header>
      <h1>"And " <em>"Rose"</em></h1>
      <p>
        "One will, copied 100,000 times. Each speck is a farm, and its heirs depend on where the comma landed. Little Rose inherits in them all."
      </p>
    </header>
    <Stage/>
    <Desk/>
    <aside>
      if screening.is_watching { <Program/> } else { <Filters/> }
      <Found/>
    </aside>
    <tooltips.Tooltips/>
  </main>
}
