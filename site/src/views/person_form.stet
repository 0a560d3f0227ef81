// The dialog in which a person is added or changed.
import icons { Icon }
import widgets/combobox { MultiSelect, Option }
import widgets/dialog
import ../rules/draft { PersonDraft }
import ../rules/person { Id, Person, Sex }
import ../rules/search { find_people }
import ../state/changes
import ../state/house
import ../state/playback
import ./unpicked { Unpicked }

var opened: PersonDraft? = none

pub fn add_person(parents: [Person] = []) {
  open(PersonDraft { ..PersonDraft.blank(house.family), parents })
}

pub fn edit_person(id: Id) { open(PersonDraft.of(house.family, id)) }

fn open(start: PersonDraft) {
  playback.pause()
  @opened = start
}

pub view PersonDialog() {
  if @opened is some(start) {
    // A stray click outside doesn't close this kind of dialog, so it can't lose what was typed.
    <dialog.AlertDialog aria-labelledby="person-heading" on.close={@opened = none}>
      <PersonForm start={start}/>
    </dialog.AlertDialog>
  }
}

fn heading(start: PersonDraft) -> Text {
  if start.original is some(original) { return "Edit {original.name}" }
  if start.is_founder { "Who founds the house?" } else { "Someone new" }
}

view PersonForm(start: PersonDraft) {
  var entry = start
  var complaint: Text? = none
  var unpicked = Unpicked()

  fn save() {
    if @unpicked.warn() is some(warning) {
      @complaint = warning
      return
    }

    changed = @entry.applied_to(house.family) catch problem {
      @complaint = problem.explain()
      return
    }

    if changes.save(changed) { @opened = none }
  }

  <form on.submit={save()}>
    <h2 id="person-heading">{heading(start)}</h2>
    <div class="fields">
      <label class="double">
        "Name" <input autofocus autocomplete="off" value={edit @entry.name}/>
      </label>
      <label>
        "Sex"
        <select value={edit @entry.sex}>
          for sex in Sex.all { <option value={sex.name}>{sex.label}</option> }
        </select>
      </label>
      <YearField label="Born" hint="year" text={edit @entry.born}/>
      <YearField label="Dies" hint="never" text={edit @entry.died}/>
      <YearField label="Renounces" hint="never" text={edit @entry.renounced}/>
    </div>
    if not house.family.people.is_empty() {
      <PeopleField
        id="parents"
        label="Parents"
        hint="Choose up to two"
        except={start.original?.id}
        chosen={@entry.parents}
        unpicked={edit @unpicked.parent}
        on.change={@entry.parents = value}
      />
      // A second pick takes the place of the first.
      <PeopleField
        id="named-heir"
        label="Named heir"
        hint={if @entry.heir is none { "Nobody" } else { "Someone else instead" }}
        except={start.original?.id}
        chosen={if @entry.heir is some(heir) { [heir] } else { [] }}
        unpicked={edit @unpicked.heir}
        on.change={@entry.heir = value.last()}
      />
    }
    <Seizures years={edit @entry.seizes}/>
    <div class="fields">
      <label class="double founder">
        <input type="checkbox" disabled={start.is_founder} checked={edit @entry.is_founder}/>
        "Founder of the house"
      </label>
      if @entry.is_founder {
        <YearField label="Crowned" hint="year" text={edit @entry.crowned}/>
      }
    </div>
    if @complaint is some(complaint) { <p class="alert danger" role="alert">{complaint}</p> }
    <footer>
      <button type="button" on.click={@opened = none}>"Cancel"</button>
      <button class="primary">"Save"</button>
    </footer>
  </form>
}

view YearField(label: Str, hint: Str, edit text: Text) {
  <label>{label} <input autocomplete="off" placeholder={hint} value={edit @text}/></label>
}

view Seizures(edit years: List<Text>) {
  fn add() {
    @years.push("")
    Window.focus("seizure-{@years.size}")
  }

  fn remove(at: Int) {
    @years.remove(at)
    Window.focus("add-seizure")
  }

  <div class="seizures" role="group" aria-labelledby="seizures-label">
    <span id="seizures-label">"Seizes the crown"</span>
    for at, _ in @years key at {
      <div>
        <input
          id="seizure-{at + 1}"
          aria-label="Seizure {at + 1}"
          autocomplete="off"
          placeholder="year"
          value={edit @years[at]}
        />
        <button
          type="button"
          class="ghost icon small"
          aria-label="Remove seizure {at + 1}"
          on.click={remove(at)}
        >
          <Icon name={icons.x}/>
        </button>
      </div>
    }
    <button type="button" id="add-seizure" class="small" on.click={add()}>
      <Icon name={icons.plus}/>"Add a seizure"
    </button>
  </div>
}

// `unpicked` is whatever was left typed in the field when the writer moved on.
view PeopleField(
  id: HtmlName,
  label: Str,
  hint: Str,
  except: Id?,
  chosen: [Person],
  edit unpicked: Text,
  on.change: List<Person>,
) {
  var search = ""
  live matches = find_people(house.family, @search, except)

  fn person_for(option: Option) -> Person? {
    picked = try option.value.to_int()
    chosen.first_where(it => it.id == picked) else house.family.people.get(picked)
  }

  <div class="people {id}" on.keydown.enter={@unpicked = @search}>
    <label for={id}>{label}</label>
    <MultiSelect
      id={id}
      placeholder={hint}
      no_options="Nobody has that name yet."
      chosen={chosen.map(option_for)}
      options={@matches.map(option_for)}
      on.search={@search = value}
      on.blur={@unpicked = @search}
      on.change={on.change(value.filter_map(option => person_for(option)))}
    />
  </div>
}

fn option_for(person: Person) -> Option {
  Option { value: "{person.id}", label: "{person.name} ({person.lifespan()})" }
}
