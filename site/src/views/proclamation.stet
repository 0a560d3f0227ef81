// The top of the stage: the year, and who reigns in it.
import ../rules/story
import ../state/crowns
import ../state/house
import ../state/years
import ./heraldry { CrownIcon }

pub view Proclamation() {
  <div class="proclamation">
    <p class="year"><small>"In the year"</small><strong>"{years.year}"</strong></p>
    for crown in crowns.all {
      <div class="reign {crown.metal.name}">
        <h2><CrownIcon metal={crown.metal}/>{story.ruler_name(house.family, crown.court.ruler)}</h2>
        <p>{crown.accession}</p>
      </div>
    }
  </div>
}
