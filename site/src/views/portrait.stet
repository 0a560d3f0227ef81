// The selected person: where they stand, and what can be done to them.
import icons { Icon }
import widgets/toasts
import ../rules/person { Person, Year }
import ../rules/story
import ../state/changes
import ../state/crowns
import ../state/house
import ../state/playback
import ../state/selection
import ../state/years
import ./heraldry { ArmsIcon, CrownIcon }
import ./person_form

pub view Portrait(person: Person) {
  <section class="portrait" aria-label="About {person.name}">
    <header>
      <ArmsIcon person={person}/>
      <h3>{person.name}</h3>
      <button class="ghost icon small" aria-label="Close" on.click={selection.clear()}>
        <Icon name={icons.x}/>
      </button>
    </header>
    <p class="life">{story.biography(house.family, person)}</p>
    for crown in crowns.all {
      <p class="standing {crown.metal.name}">
        <CrownIcon metal={crown.metal}/>
        <span class="sr-only">"{crown.custom.label}: "</span>
        <b>{story.standing(house.family, crown.court, person, years.year)}</b>
      </p>
    }
    <div class="buttons">
      <button class="small" on.click={person_form.edit_person(person.id)}>"Edit"</button>
      <button class="small" on.click={person_form.add_person([person])}>"Add a child"</button>
      <button class="small icon" aria-label="Remove" data-tip="Remove" on.click={remove(person)}>
        <Icon name={icons.trash}/>
      </button>
    </div>
    if person.is_living(years.year) and Year.of(years.year) is some(year) {
      <WhatIf person={person} year={year}/>
    }
  </section>
}

view WhatIf(person: Person, year: Year) {
  <h4>"What if…"</h4>
  <div class="buttons">
    <button class="small" on.click={rewrite(person.dying_in(year))}>"Dies in {year}"</button>
    if house.family.blood.has(person.id) and not person.has_renounced(year) {
      <button class="small" on.click={rewrite(person.renouncing_in(year))}>
        "Renounces in {year}"
      </button>
      if not person.seizes.has(year) {
        <button class="small" on.click={rewrite(person.seizing_in(year))}>
          "Seizes the crown in {year}"
        </button>
      }
    }
  </div>
}

fn rewrite(changed: Person) {
  // The page stays at this year, where the change can be seen.
  playback.go_to(years.year)
  changes.save(house.family.with_person(changed)) catch problem { toasts.show(problem.explain()) }
}

fn remove(unwanted: Person) {
  smaller = house.family.without(unwanted.id) catch problem {
    return toasts.show(problem.explain())
  }

  if not changes.save(smaller) { return }
  toasts.show("{unwanted.name} was removed. Undo brings them back.")
  selection.clear()
}
