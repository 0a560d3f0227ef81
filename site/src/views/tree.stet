// The family tree, with each crown on its wearer. framing.stet looks after what part is in sight.
import browser
import page
import ../drawing/chart { Link, card_area }
import ../drawing/layout { Card, card_height, text_left, text_margins }
import ../rules/person { Person }
import ../rules/story
import ../state/crowns { Crown }
import ../state/drawing
import ../state/house
import ../state/selection
import ../state/years
import ./framing { TreeBox }
import ./heraldry { Arms, CrownShape, Throne }

pub fn show_crown(crown: Crown) {
  ruler = crown.court.ruler
  framing.seek(
    drawing.tree.crown_area(ruler),
    if ruler is some(id) { "card-{id}" } else { "throne" },
  )
}

pub view Tree() {
  <TreeBox>
    for link in drawing.tree.links key (link.parent, link.child) {
      if not link.is_distant { <path class="descent" d={link.path}/> }
    }
    for at, link in drawing.tree.links.filter(it => it.is_distant) key (link.parent, link.child) {
      child = drawing.tree.cards.get(link.child) else continue
      <DistantLine link={link} child={child} number={at}/>
    }
    for link in drawing.tree.links key (link.parent, link.child) {
      if selection.lineage.has(link.child) { <path class="lineage" d={link.path}/> }
    }
    for id, person in house.family.people {
      card = drawing.tree.cards.get(id) else continue
      <Member person={person} card={card}/>
    }
    if crowns.all.any(crown => crown.court.ruler is none) {
      <g
        id="throne"
        class="throne"
        role="img"
        aria-label="An empty throne"
        transform="translate({drawing.tree.throne_x} 0)"
      >
        <Throne/>
      </g>
    }
    for crown in crowns.all { <HoppingCrown crown={crown}/> }
  </TreeBox>
}

// Lines that cross are told apart by their colors.
table line_color(number: Int) -> Literal {
  0    => "#7fd9a4"
  1    => "#d9a6ff"
  2    => "#e3e07a"
  else => "#7db4ff"
}

// A dot at each end shows which two cards it joins.
view DistantLine(link: Link, child: Card, number: Int) {
  <g class="distant" style.color={line_color(number % 4)}>
    <path class="descent" d={link.path}/>
    <circle cx={link.start.0} cy={link.start.1} r="6"/>
    <circle cx={child.middle()} cy={child.top()} r="6"/>
  </g>
}

view Member(person: Person, card: Card) {
  live worn = crowns.all.first_where(crown => crown.court.ruler == person.id)?.metal
  live is_outsider = not house.family.blood.has(person.id)

  // A click gives the focus too, and mustn't move the card out from under the pointer.
  fn follow_focus() {
    if page.exists(".member:focus-visible") { framing.seek(card_area(card), "card-{person.id}") }
  }

  <g
    id="card-{person.id}"
    class="member"
    class.gold={@worn is some(:gold)}
    class.silver={@worn is some(:silver)}
    class.unborn={years.year < person.born}
    class.dead={person.born <= years.year and not person.is_living(years.year)}
    class.outsider={@is_outsider}
    data-name={person.name}
    transform="translate({card.left} {card.top()})"
    role="button"
    tabindex="0"
    aria-label="{person.name}, {person.lifespan()}"
    aria-pressed={selection.person?.id == person.id}
    on.focus={follow_focus()}
    on.blur={framing.seek.stop()}
    on.click={selection.toggle(person.id)}
    on.keydown.enter={selection.toggle(person.id)}
    on.keydown.space.prevent={selection.toggle(person.id)}
  >
    <rect class="halo" x="-4" y="-4" width={card.width + 8} height={card_height + 8} rx="11"/>
    <rect class="plate" width={card.width} height={card_height} rx="8"/>
    <g class="arms" transform="translate(21 23)"><Arms person={person}/></g>
    // An outsider's name is in italics, which have other widths.
    <Name key={(person.name, @is_outsider, card.width)} name={person.name} card_width={card.width}/>
    <text class="dates" x={text_left} y="37">{person.lifespan()}</text>
    for crown in crowns.all {
      place = crown.court.heirs.find(person.id) else continue
      <g
        class="place {crown.metal.name}"
        transform="translate({card.width - 3} {if crown.metal == :gold { 1 } else { card_height - 1 }})"
      >
        <circle r="10"/>
        <text y="4">"{place + 1}"</text>
      </g>
    }
    if person.has_renounced(years.year) {
      <Ribbon kind="renounced" text="renounced" x={card.width / 2} y={-1}/>
    }
    // The rival's crown may be resting where this ribbon usually goes.
    if crowns.all.first() is some(chosen) and chosen.court.deposed.has(person.id) {
      y = if @worn is none { -1 } else { card_height + 4 }
      <Ribbon kind="deposed" text="deposed" x={card.width / 2} y={y}/>
    }
    if crowns.parting?.last_shared == person.id {
      <Ribbon kind="fateful" text="claims part" x={card.width / 2} y={card_height + 4}/>
    }
  </g>
}

// A card's width is a guess, so the name is measured as it's drawn, and narrowed if it doesn't fit.
// The <svg> cuts off accents that are piled higher than the card.
view Name(name: Str, card_width: Int) {
  var is_too_wide = false
  live room = card_width - text_margins

  <svg width={card_width} height={card_height}>
    <text
      class="name"
      x={text_left}
      y="21"
      textLength={if @is_too_wide { some(@room) } else { none }}
      lengthAdjust="spacingAndGlyphs"
      on.mount={@is_too_wide = element.get_computed_text_length() > F64(@room)}
    >
      {name}
    </text>
  </svg>
}

view Ribbon(kind: Literal, text: Str, x: Int, y: Int) {
  <g class="ribbon {kind}" transform="translate({x} {y})">
    <rect x="-36" y="-8" width="72" height="16" rx="8"/>
    <text y="4">{text}</text>
  </g>
}

// The outer group glides to the new wearer, while the inner one starts its arc over.
view HoppingCrown(crown: Crown) {
  live spot = drawing.tree.crown_spot(crown.court.ruler)
  live is_shared = crowns.all.count(other => other.court.ruler == crown.court.ruler) > 1
  live aside = if not @is_shared { 0 } else if crown.metal == :gold { -18 } else { 18 }

  <g
    class="crown {crown.metal.name}"
    role="img"
    aria-label="{crown.custom.label}: {story.ruler_name(house.family, crown.court.ruler)}"
    style.transform="translate({@spot.0 + @aside}px, {@spot.1}px)"
  >
    <g class="hop" key={crown.court.ruler else 0}><CrownShape metal={crown.metal}/></g>
  </g>
}
