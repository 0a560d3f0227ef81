// The family that's open, which is saved in the browser, and the changes to it that can be undone.
import storage
import extra/undo
import widgets/toasts
import ../rules/family { Family }
import ../rules/house_file { try_read_house }
import ../rules/samples { Sample }

pub const storage_key = "house"

var history = undo.History<Family>.new(200)

// Undo mustn't take back what another tab has done.
live saved = storage.slot(
  storage_key,
  Sample.varrow.family(),
  from_text: try_read_house,
  area: :unsent,
  on.outside_change: @history.clear(),
)

pub live family = @saved.value
pub live is_unreadable = @saved.is_unreadable
pub live can_undo = @history.can_undo()
pub live can_redo = @history.can_redo()

// Returns false, and says why, if another tab has changed the house and this one hadn't yet heard.
fn save(changed: Family) -> ignorable Bool {
  shown = copy @family
  is_saved = @saved.change(newest => {
    if newest != shown { return false }
    newest = copy changed
    true
  })

  if not is_saved {
    @history.clear()
    toasts.show("Another tab has just changed the house. Look, and try again.")
  }

  is_saved
}

pub fn change_to(changed: Family) -> ignorable Bool {
  if changed == @family { return true }
  @history.record(@family)
  save(changed)
}

// Saves the house that was on the page, once the unreadable text in its place has been erased.
pub fn restore(shown: Family) { @saved.set(shown) }

pub fn step_back() {
  var earlier = copy @family
  if @history.undo(edit earlier) { save(earlier) }
}

pub fn step_forward() {
  var later = copy @family
  if @history.redo(edit later) { save(later) }
}

// Whether the writer would lose anything if the family were replaced.
pub fn has_own_work() -> Bool {
  @family != Family.empty() and Sample.all.all(sample => sample.family() != @family)
}
