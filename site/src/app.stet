import widgets/dialog
import widgets/toasts
import widgets/tooltips
import ./state/house
import ./state/keys
import ./views/customs { Customs }
import ./views/heraldry { CrownIcon }
import ./views/person_form { PersonDialog }
import ./views/records { Records }
import ./views/stage { Stage }
import ./views/toolbar { Toolbar }

view Page() {
  <div class="page" on.keydown={keys.press(event)}>
    <header class="masthead">
      <h1><CrownIcon metal={:gold}/>"Where the Crown Goes"</h1>
      if not house.family.people.is_empty() {
        <p class="invitation">"Press Play, change the custom, or click anyone in the tree."</p>
      }
      <Toolbar/>
    </header>
    if house.is_unreadable {
      <p class="alert warning" role="alert">
        "Your saved house couldn't be read, so this is a sample."
      </p>
    }
    <main class="hall">
      <Stage/>
      <Customs/>
      if not house.family.people.is_empty() { <Records/> }
    </main>
    <PersonDialog/>
    <dialog.ConfirmDialog/>
    <toasts.ToastList/>
    <tooltips.Tooltips/>
  </div>
}
