// The family that's open, which is saved in the browser, and the steps that can be undone. The
// views take those steps through changes.stet.
import storage
import extra/undo
import ../rules/family { Family }
import ../rules/house_file { try_read_house }
import ../rules/samples { Sample }

pub const storage_key = "house"

// The number says which house this is, since a name won't tell two apart. An edit keeps it, a
// different house gets the next one, and Undo brings it back along with the family.
data Version { family: Family, house_number: Int }

// What came of a step. It's `refused` if another tab has changed the house and this one hadn't yet
// heard.
internal type Outcome = unchanged | edited | arrived | refused

var history = undo.History<Version>.new(200)

live saved = storage.slot(
  storage_key,
  Sample.varrow.family(),
  from_text: try_read_house,
  area: :unsent,
  on.outside_change: hear_other_tab(),
)

pub live family = @saved.value
pub live is_unreadable = @saved.is_unreadable
pub live can_undo = @history.can_undo()
pub live can_redo = @history.can_redo()

// What this tab last saved or heard of. Its family is still there once another tab has replaced
// `family`, so that the two can be compared.
var known = Version { family: @family, house_number: 0 }

// A house arrives whenever the number changes, and when the one that's open is opened again.
pub var arrivals = 0

// Every change ends here, whichever tab made it.
fn take_note(version: Version, is_reopened: Bool = false) -> ignorable Outcome {
  is_arrival = is_reopened or version.house_number != @known.house_number
  @known = version
  if not is_arrival { return :edited }
  @arrivals += 1
  :arrived
}

fn as_same_house(changed: Family) -> Version {
  Version { family: changed, house_number: @known.house_number }
}

fn as_next_house(other: Family) -> Version {
  Version { family: other, house_number: @known.house_number + 1 }
}

fn hear_other_tab() {
  // Undo mustn't take back what another tab has done.
  @history.clear()

  // That tab doesn't say whether it made an edit or opened a house.
  is_edit = could_be_one_edit(@known.family, @family)
  take_note(if is_edit { as_same_house(@family) } else { as_next_house(@family) })
}

// An edit only changes the house's name, or one person's name and birth, or else adds or removes
// one person. Nothing else is compared.
fn could_be_one_edit(before: Family, after: Family) -> Bool {
  added = after.people.count((id, _) => not before.people.has(id))
  removed_or_edited = before.people.count((id, then) => {
    not (after.people.get(id) is some(now) and now.name == then.name and now.born == then.born)
  })

  added + removed_or_edited + Int(before.name != after.name) <= 1
}

fn save(changed: Version) -> Outcome {
  shown = copy @family
  is_saved = @saved.change(newest => {
    if newest != shown { return false }
    newest = copy changed.family
    true
  })

  if is_saved { return take_note(changed) }
  hear_other_tab()
  :refused
}

fn current() -> Version { as_same_house(@family) }

fn step_to(changed: Version) -> Outcome {
  @history.record(current())
  save(changed)
}

internal fn change_to(changed: Family) -> Outcome {
  if changed == @family { :unchanged } else { step_to(as_same_house(changed)) }
}

// Opening the house that's already open is no step, so it keeps its number.
internal fn replace_with(other: Family) -> Outcome {
  if other == @family { return take_note(current(), is_reopened: true) }
  step_to(as_next_house(other))
}

internal fn step_back() -> Outcome {
  var earlier = current()
  if @history.undo(edit earlier) { save(earlier) } else { :unchanged }
}

internal fn step_forward() -> Outcome {
  var later = current()
  if @history.redo(edit later) { save(later) } else { :unchanged }
}

// Saves the house that was on the page, once the unreadable text in its place has been erased.
internal fn restore(shown: Family) { @saved.set(shown) }

// Whether the writer would lose anything if the family were replaced.
pub fn has_own_work() -> Bool {
  @family != Family.empty() and Sample.all.all(sample => sample.family() != @family)
}
