// The family that's open, which is saved in the browser, and the changes to it that can be undone.
import storage
import extra/undo
import ../rules/family { Family }
import ../rules/samples { Sample }

var history = undo.History<Family>.new(200)

// Undo mustn't take back what another tab has done.
live saved =
  storage.slot("house", Sample.varrow.family(), area: :unsent, on.outside_change: @history.clear())

pub live family = @saved.value
pub live is_unreadable = @saved.is_unreadable
pub live can_undo = @history.can_undo()
pub live can_redo = @history.can_redo()

pub fn change_to(changed: Family) {
  if changed == @family { return }
  @history.record(@family)
  @saved.set(changed)
}

pub fn step_back() {
  var earlier = copy @family
  if @history.undo(edit earlier) { @saved.set(earlier) }
}

pub fn step_forward() {
  var later = copy @family
  if @history.redo(edit later) { @saved.set(later) }
}

// Whether the writer would lose anything if the family were replaced.
pub fn has_own_work() -> Bool {
  not @family.people.is_empty() and Sample.all.all(sample => sample.family() != @family)
}
