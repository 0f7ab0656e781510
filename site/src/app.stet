// And Rose: a hundred thousand copies of one will, and the farm that each of them leaves.
import widgets/tooltips
import ./state/address
import ./state/screening
import ./views/cinema { Program }
import ./views/desk { Desk }
import ./views/filters { Filters, Found }
import ./views/stage { Stage }

task open_address { address.follow() }

view Page() {
  <main class="dark" on.keydown.escape={screening.leave()}>
    <header>
      <h1>"And " <em>"Rose"</em></h1>
      <p>
        "One will, copied 100,000 times. Each speck is a farm, and its heirs depend on where the comma landed. Little Rose inherits in them all."
      </p>
    </header>
    <Stage/>
    <Desk/>
    <aside>
      if screening.is_watching { <Program/> } else { <Filters/> }
      <Found/>
    </aside>
    <tooltips.Tooltips/>
  </main>
}
