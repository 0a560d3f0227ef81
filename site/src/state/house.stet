// The family that's open, which is saved in the browser, and the changes to it that can be undone.
import storage
import extra/undo
import widgets/toasts
import ../rules/family { Family }
import ../rules/house_file { try_read_house }
import ../rules/samples { Sample }
import ./selection

pub const storage_key = "house"

// Each house that's opened gets a new number, which its edits keep. A name won't tell two apart.
data Version { family: Family, house_number: Int }

var house_number = 0
var history = undo.History<Version>.new(200)

// Undo mustn't take back what another tab has done.
live saved = storage.slot(
  storage_key,
  Sample.varrow.family(),
  from_text: try_read_house,
  area: :unsent,
  on.outside_change: hear_other_tab(),
)

pub live family = @saved.value
pub live is_unreadable = @saved.is_unreadable
pub live can_undo = @history.can_undo()
pub live can_redo = @history.can_redo()

// Counts the times that a house has been opened, or brought back by Undo or Redo.
pub var arrivals = 0

// What this tab last saved or heard of.
var known = @family

fn hear_other_tab() {
  @history.clear()
  if is_another_house(@known, @family) { @arrivals += 1 }
  @known = @family
}

// Another tab doesn't say whether it made an edit or opened a house. But an edit only changes the
// house's name, or one person's name and birth, or else adds or removes one person.
fn is_another_house(before: Family, after: Family) -> Bool {
  added = after.people.count((id, _) => not before.people.has(id))
  gone = before.people.count((id, then) => {
    not (after.people.get(id) is some(now) and now.name == then.name and now.born == then.born)
  })

  added + gone + Int(before.name != after.name) > 1
}

fn current() -> Version { Version { family: @family, house_number: @house_number } }

// Returns false, and says why, if another tab has changed the house and this one hadn't yet heard.
fn save(changed: Version) -> ignorable Bool {
  shown = copy @family
  selected = selection.person?.id
  is_saved = @saved.change(newest => {
    if newest != shown { return false }
    newest = copy changed.family
    true
  })

  if not is_saved {
    hear_other_tab()
    toasts.show("Another tab has just changed the house. Look, and try again.")
    return false
  }

  // Only a step that adds and removes nobody is sure to leave each id with its owner.
  if changed.house_number != @house_number {
    selection.clear()
    @arrivals += 1
  } else if selected is some(id) and changed.family.people.size == shown.people.size {
    selection.set(id)
  }

  (@house_number, @known) = (changed.house_number, changed.family)
  true
}

fn step_to(changed: Version) -> ignorable Bool {
  if changed.family == @family { return true }
  @history.record(current())
  save(changed)
}

pub fn change_to(changed: Family) -> ignorable Bool {
  step_to(Version { family: changed, house_number: @house_number })
}

pub fn replace_with(other: Family) {
  // Opening the house that's already open is no step, but it's shown afresh like any other.
  if other == @family { @arrivals += 1 }
  step_to(Version { family: other, house_number: @house_number + 1 })
}

// Saves the house that was on the page, once the unreadable text in its place has been erased.
pub fn restore(shown: Family) { @saved.set(shown) }

pub fn step_back() {
  var earlier = current()
  if @history.undo(edit earlier) { save(earlier) }
}

pub fn step_forward() {
  var later = current()
  if @history.redo(edit later) { save(later) }
}

// Whether the writer would lose anything if the family were replaced.
pub fn has_own_work() -> Bool {
  @family != Family.empty() and Sample.all.all(sample => sample.family() != @family)
}
