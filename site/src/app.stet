import widgets/toasts
import widgets/tooltips
import ./state/crowns
import ./state/house
import ./state/selection
import ./views/customs { Customs }
import ./views/heirs { Heirs }
import ./views/heraldry { CrownIcon }
import ./views/parting { PartingBanner }
import ./views/person_form { PersonDialog }
import ./views/portrait { Portrait }
import ./views/proclamation { Proclamation }
import ./views/timeline { Timeline }
import ./views/toolbar { Toolbar }
import ./views/tree { Tree }

view Page() {
  <div class="page">
    <header class="masthead">
      <h1><CrownIcon metal={:gold}/>"Where the Crown Goes"</h1>
      <Toolbar/>
    </header>
    if house.is_unreadable {
      <p class="alert warning" role="alert">
        "Your saved house couldn't be read, so this is a sample."
      </p>
    }
    <main class="hall">
      <Stage/>
      <Customs/>
    </main>
    <PersonDialog/>
    <toasts.ToastList/>
    <tooltips.Tooltips/>
  </div>
}

view Stage() {
  <section class="stage dark" aria-label="The succession">
    <Proclamation/>
    <div class="scene" tabindex="-1">
      <Tree/>
      if selection.person is some(person) { <Portrait person={person}/> }
    </div>
    for crown in crowns.all { <Heirs crown={crown}/> }
    if crowns.rival is not none { <PartingBanner/> }
    <Timeline/>
  </section>
}
