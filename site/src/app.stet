import widgets/dialog
import widgets/toasts
import widgets/tooltips
import ./state/house
import ./state/keys
import ./state/unread
import ./views/customs { Customs }
import ./views/heraldry { CrownIcon }
import ./views/person_form { PersonDialog }
import ./views/records { Records }
import ./views/stage { Stage }
import ./views/toolbar { Toolbar }
import ./views/unread_warnings { UnreadWarnings }

// A house that couldn't be read is only erased once the writer has said yes.
claim before unread.erase(_) { dialog.confirm returned true }
claim never uses Storage.set except [unread.erase, house.save]

view Page() {
  <div class="page" on.keydown={keys.press(event)}>
    <header class="masthead">
      <h1><CrownIcon metal={:gold}/>"Where the Crown Goes"</h1>
      if not house.family.people.is_empty() {
        <p class="invitation">"Press Play, change the custom, or click anyone in the tree."</p>
      }
      <Toolbar/>
    </header>
    <UnreadWarnings/>
    <main class="hall">
      <Stage/>
      <Customs/>
      if not house.family.people.is_empty() { <Records/> }
    </main>
    <PersonDialog/>
    <dialog.ConfirmDialog/>
    <toasts.ToastList/>
    <tooltips.Tooltips/>
  </div>
}
