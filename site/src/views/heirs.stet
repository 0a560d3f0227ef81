// The line of heirs for one crown.
import ../rules/kinship { kinship }
import ../rules/person { Id, Person }
import ../state/crowns { Crown }
import ../state/house
import ../state/selection
import ./heraldry { ArmsIcon }

pub view Heirs(crown: Crown) {
  <div class="line {crown.metal.name}">
    <h3>
      <small>"{crown.court.heirs.size.with_noun("heir", "heirs")} in line"</small>
      {crown.custom.label}
    </h3>
    if crown.court.heirs.is_empty() {
      <p class="nobody">"Nobody stands in line."</p>
    } else {
      <ol aria-label="Heirs: {crown.custom.label}">
        for place, id in crown.court.heirs key id {
          person = house.family.people.get(id) else continue
          <Heir
            person={person}
            place={place}
            ruler={crown.court.ruler}
            is_deposed={crown.court.deposed.has(id)}
            is_named={crown.court.named == id}
          />
        }
      </ol>
    }
  </div>
}

view Heir(person: Person, place: Int, ruler: Id?, is_deposed: Bool, is_named: Bool) {
  var drawn_place = place

  // A browser doesn't animate an element in the frame in which it's moved within its list. So an
  // heir waits for that to be drawn, and then slides.
  task slide {
    run while @drawn_place != place

    for _ in 0..2 { _ = await Window.next_frame() }
    @drawn_place = place
  }

  live tie = ruler.map(id => kinship(house.family, person.id, id)) else "relative"

  <li style.translate="{@drawn_place * 100}%">
    <button class="plain heir" on.click={selection.toggle(person.id)}>
      <span class="place">"{place + 1}"</span>
      <ArmsIcon person={person}/>
      <span class="who">
        <b>{person.name}</b>
        <small>{@tie}</small>
      </span>
      <span class="tags">
        if is_named { <span class="named">"named"</span> }
        if is_deposed { <span class="deposed">"deposed"</span> }
      </span>
    </button>
  </li>
}
