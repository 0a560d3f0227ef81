// The top of the stage: the year, and who reigns in it.
import icons { Icon }
import ../rules/story
import ../state/crowns
import ../state/house
import ../state/years
import ./heraldry { CrownIcon }
import ./tree

pub view Proclamation() {
  <div class="proclamation">
    <p class="year"><small>"In the year"</small><strong>"{years.year}"</strong></p>
    for crown in crowns.all {
      <div class="reign {crown.metal.name}">
        <h2>
          <button class="plain" data-tip="Find this crown" on.click={tree.show_crown(crown)}>
            <CrownIcon metal={crown.metal}/>
            <span>{story.ruler_name(house.family, crown.court.ruler)}</span>
            <Icon name={icons.locate_fixed}/>
          </button>
        </h2>
        <p>{crown.accession}</p>
      </div>
    }
  </div>
}
