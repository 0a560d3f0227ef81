// The family that's open, and the changes to it that can be undone.
import extra/undo
import ../rules/family { Family }
import ../rules/samples { Sample }

pub var family = Sample.varrow.family()
var history = undo.History<Family>.new(200)

pub live can_undo = @history.can_undo()
pub live can_redo = @history.can_redo()

pub fn change_to(changed: Family) { @history.change(edit @family, it => it = changed) }

pub fn step_back() { @history.undo(edit @family) }
pub fn step_forward() { @history.redo(edit @family) }
