// What the sheet says above a life's cards: how the farm ends up, and what moving there would do.
import browser
import ../film/still
import ../rules/commas { Move }
import ../rules/fate { Fate, fate_of }
import ../rules/forecast { Tally }
import ../rules/will { Comma }
import ../state/estate
import ../state/search

// When the button goes, the focus stays here, since this has a tabindex.
pub view Outlook(comma: Comma) {
  <div class="outlook" tabindex="-1">
    <Still key={estate.chosen} fate={fate_of(estate.chosen, comma)}/>
    if comma == estate.comma {
      <div class="here">
        <strong>"The comma is here"</strong>
        <p>"Press a card of this life to watch it from there."</p>
      </div>
    } else {
      <Forecast move={Move { id: estate.chosen, to: comma }}/>
    }
  </div>
}

view Still(fate: Fate) {
  <canvas
    width={still.width}
    height={still.height}
    role="img"
    aria-label={still.description(fate)}
    on.mount={still.draw(element.get_context("2d") else panic("a still has a 2D context"), fate)}
  ></canvas>
}

// A forecast is worked out only while it's drawn, so it doesn't slow a drag in the orchard.
view Forecast(move: Move) {
  live after = forecast.fates_after(estate.orchard.lineage, estate.commas, estate.fates, move)
  live told = forecast.between(estate.fates, @after, search.filter)

  <div class="forecast">
    <p class="lamps">
      "The lamps would change in {@told.lamp_count.with_noun("house", "houses")}."
    </p>
    <Line tally={@told.pear_survived} stake={:pear_tree}/>
    <Line tally={@told.room_given} stake={:room}/>
    <Line tally={@told.turned_away} stake={:refusal}/>
    <Line tally={@told.prospered} stake={:scheme}/>
    <div class="lit">
      if @told.lit is some(lit) { <Line tally={lit} stake={:light}/> }
    </div>
  </div>
  <button class="small" on.click={estate.move_comma(move)}>"Move the comma here"</button>
}

table Stake | one_gains: Str              | many_gain: Str              | one_loses: Str | many_lose: Str {
  pear_tree | "pear tree saved"           | "pear trees saved"          | "lost"         | "lost"
  room      | "farm starts giving a room" | "farms start giving a room" | "stops"        | "stop"
  refusal   | "relative turned away"      | "relatives turned away"     | "spared"       | "spared"
  scheme    | "scheme made to pay"        | "schemes made to pay"       | "ruined"       | "ruined"
  light     | "farm newly lit"            | "farms newly lit"           | "dimmed"       | "dimmed"
}

view Line(tally: Tally, stake: Stake) {
  <p class="tally">
    <b>{tally.gained.with_commas()}</b>
    " {if tally.gained == 1 { stake.one_gains } else { stake.many_gain }}, "
    <span>
      <b>{tally.lost.with_commas()}</b>
      " {if tally.lost == 1 { stake.one_loses } else { stake.many_lose }}"
    </span>
  </p>
}
