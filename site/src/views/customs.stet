// The choice of custom, with each one explained.
import icons { Icon }
import ../rules/custom { Custom }
import ../state/crowns
import ./heraldry { CrownIcon }
import ./legend { Legend }

table explanation(choice: Custom) -> Str {
  :eldest_child    => "The monarch's children inherit in order of birth, daughters and sons alike. Each child's whole branch comes before the next child."
  :sons_first      => "Sons and their branches come before daughters and theirs. A daughter inherits when no brother's branch has an heir."
  :oldest_relative => "Branches don't count. The crown goes to the oldest of the founder's descendants, so an aunt or a cousin can come before a child."
}

pub view Customs() {
  <aside aria-label="Customs">
    <fieldset>
      <legend>"Who inherits?"</legend>
      for choice in Custom.all { <Choice choice={choice}/> }
    </fieldset>
    <p class="common">
      "Under every custom, only the founder's living descendants inherit. A monarch reigns until "
      "they die, renounce or are deposed, and whoever renounces leaves their children's claims as "
      "they were."
    </p>
    <p id="about-naming">
      <b>"A named heir,"</b>
      " picked in a person's form, goes to the front of the line under every custom while that "
      "person reigns, and succeeds if eligible when they die or abdicate."
    </p>
    <p id="about-seizures">
      <b>"A seizure"</b>
      " holds under every custom, which then goes on from the seizer. The monarch is deposed, and "
      "stays in line. If the throne has just fallen vacant, the heir is passed over instead. A "
      "deposed monarch who reigns again is restored, and the usurper gains no place by having "
      "reigned. To try one, click someone and see “What if…”."
    </p>
    <Legend/>
  </aside>
}

view Choice(choice: Custom) {
  live metal = crowns.all.first_where(crown => crown.custom == choice)?.metal

  <div class="custom" class.gold={@metal is some(:gold)} class.silver={@metal is some(:silver)}>
    <label>
      <input
        type="radio"
        name="custom"
        aria-describedby="about-{choice.name}"
        checked={crowns.chosen == choice}
        on.change={crowns.choose(choice)}
      />
      <span>{choice.label}</span>
      if @metal is some(metal) { <CrownIcon metal={metal}/> }
    </label>
    <p id="about-{choice.name}">{explanation(choice)}</p>
    if crowns.chosen == choice {
      <p class="in-force">"The law of the land"</p>
    } else {
      <button
        class="small"
        aria-label="Compare with {choice.label}"
        aria-pressed={crowns.rival == choice}
        on.click={crowns.toggle_rival(choice)}
      >
        <Icon name={if crowns.rival == choice { icons.check } else { icons.split }}/>"Compare"
      </button>
    }
  </div>
}
