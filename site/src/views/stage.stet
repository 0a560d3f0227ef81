// The stage on which the succession plays out.
import ../state/crowns
import ../state/house
import ../state/selection
import ./heirs { Heirs }
import ./heraldry { CrownShape, Throne }
import ./parting { PartingBanner }
import ./person_form
import ./portrait { Portrait }
import ./proclamation { Proclamation }
import ./timeline { Timeline }
import ./tree { Tree }

pub view Stage() {
  <section class="stage dark" aria-label="The succession" tabindex="-1">
    if house.family.people.is_empty() {
      <Unfounded/>
    } else {
      <Proclamation/>
      <div class="scene">
        <Tree/>
        if selection.person is some(person) { <Portrait person={person}/> }
      </div>
      for crown in crowns.all { <Heirs crown={crown}/> }
      if crowns.rival is not none { <PartingBanner/> }
      <Timeline/>
    }
  </section>
}

view Unfounded() {
  <div class="unfounded">
    <svg viewBox="-30 -16 60 64" width="130" aria-hidden="true">
      <Throne/>
      <g transform="translate(0 24)"><CrownShape metal={:gold}/></g>
    </svg>
    <h2>"The throne is empty"</h2>
    <p>
      "Every house begins with someone who takes the crown. Name them, and then add their children."
    </p>
    <button class="primary" on.click={person_form.add_person()}>"Crown a founder"</button>
  </div>
}
