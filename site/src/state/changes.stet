// The changes that the writer makes to the house, and what each does to the rest of the page.
import widgets/toasts
import ../rules/family { Family }
import ./house { Outcome }
import ./playback
import ./selection
import ./years

// Returns false, and says why, if the change wasn't made.
pub fn save(changed: Family) -> ignorable Bool { take_step(() => house.change_to(changed)) }

pub fn undo() { take_step(() => house.step_back()) }
pub fn redo() { take_step(() => house.step_forward()) }

// The page starts over, even if the step is then refused.
pub fn open(other: Family) {
  playback.pause()
  selection.clear()
  years.reset()
  take_step(() => house.replace_with(other))
}

fn take_step(step: fn() -> Outcome) -> ignorable Bool {
  (selected, size) = (selection.person?.id, house.family.people.size)
  outcome = step()
  match outcome {
    :unchanged => {}
    // Only a step that adds and removes nobody is sure to leave each id with its owner.
    :edited => if selected is some(id) and house.family.people.size == size { selection.set(id) }
    :arrived => selection.clear()
    :refused => toasts.show("Another tab has just changed the house. Look, and try again.")
  }

  outcome != :refused
}
