// The copy that's been chosen: its words, its heirs and its line of descent.
import icons { Icon }
import ../rules/will
import ../state/estate
import ../state/screening
import ./sentence { Sentence }
import ./three_lives

pub view Desk() {
  <section class="desk reading-{estate.comma.name}" aria-label="The chosen copy">
    <div class="paper">
      <h2>"Copy {estate.number(estate.chosen)}"</h2>
      <p>"I leave Pear Tree Farm to"</p>
      // Each copy gets a new sentence, so that its comma beckons afresh.
      <Sentence key={estate.chosen}/>
      <small>"Drag the comma. {reach_of(estate.orchard.descendants[estate.chosen])}"</small>
    </div>
    <div class="reading">
      <dl>
        <dt>"Heirs"</dt>
        <dd class="heirs">
          for heir in will.heirs(estate.comma) {
            <span class.rose={heir == :rose} tabindex="0" data-tip={heir.about}>{heir.called}</span>
          }
        </dd>
        <dt>"Left out"</dt>
        <dd class="left-out">
          for relative in will.left_out(estate.comma) {
            <span tabindex="0" data-tip={relative.about}>{relative.called}</span>
          }
        </dd>
        <dt>"Copied via"</dt>
        <dd class="ancestry"><Ancestry/></dd>
      </dl>
      <div class="ways">
        <button
          class="go"
          class.primary={not screening.is_watching}
          data-job={if screening.is_watching { "leave" } else { "watch" }}
          on.click={
            if screening.is_watching {
              screening.show_whole_orchard()
            } else {
              screening.watch(estate.chosen)
            }
          }
        >
          if screening.is_watching {
            <Icon name={icons.trees}/>"See the whole orchard"
          } else {
            <Icon name={icons.film}/>"Watch its forty years"
          }
        </button>
        <three_lives.Opener/>
      </div>
    </div>
  </section>
}

fn reach_of(descendants: Int) -> Text {
  match descendants {
    0 => "No copy descends from this one."
    1 => "One copy descends from this one."
    else => "{descendants.with_commas()} copies descend from this one."
  }
}

// A bead for each copy from the first to this one. Where the color changes, the comma slipped.
view Ancestry() {
  for id in estate.orchard.lineage.ancestry(estate.chosen) {
    <button
      class="plain bead reading-{estate.commas[id].name}"
      aria-label="Copy {estate.number(id)}"
      aria-pressed={id == estate.chosen}
      data-tip="{estate.number(id)}: “{estate.commas[id].sentence}”"
      on.click={screening.turn_to(id)}
    ></button>
  }
}
