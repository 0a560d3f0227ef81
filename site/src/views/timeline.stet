// The reigns as bands along the years, with the controls that move through them.
import icons { Icon }
import ../rules/story
import ../rules/succession { Era }
import ../state/crowns
import ../state/house
import ../state/playback
import ../state/years

pub view Timeline() {
  <div class="timeline">
    <Controls/>
    <div class="track">
      <div class="bands">
        for history in crowns.histories {
          <ol
            class="band {history.metal.name}"
            aria-label="Reigns: {history.succession.custom.label}"
          >
            for era in history.succession.eras { <Stretch era={era}/> }
          </ol>
        }
        if crowns.parting is some(parting) {
          <span class="fork" style.left="{years.percent_at(parting.year)}%"></span>
        }
        // A slider clamps its value to its old limits, so it's made afresh when they change.
        <input
          type="range"
          aria-label="Year"
          key="{years.first} {years.last}"
          min={years.first}
          max={years.last}
          value={years.year}
          on.input={playback.go_to(value)}
        />
      </div>
      <div class="caption">
        <span>"{years.first}"</span>
        <span class="news">{story.news(house.family, years.year)}</span>
        <span>"{years.last}"</span>
      </div>
    </div>
  </div>
}

view Controls() {
  <div class="controls">
    <button
      class="ghost icon"
      aria-label="Previous succession"
      data-tip="Previous succession"
      data-tip-keys="["
      on.click={playback.skip_back()}
    >
      <Icon name={icons.skip_back}/>
    </button>
    <button class="play gold" on.click={playback.toggle()}>
      if playback.is_playing {
        <Icon name={icons.pause}/>"Pause"
      } else {
        <Icon name={icons.play}/>"Play"
      }
    </button>
    <button
      class="ghost icon"
      aria-label="Next succession"
      data-tip="Next succession"
      data-tip-keys="]"
      on.click={playback.skip_ahead()}
    >
      <Icon name={icons.skip_forward}/>
    </button>
  </div>
}

view Stretch(era: Era) {
  live start = years.percent_at(era.from)

  <li
    class.vacant={era.ruler is none}
    class.seized={era.displaced is not none}
    class.current={era.covers(years.year)}
    style.left="{@start}%"
    style.width="{years.percent_at(era.until else years.last) - @start}%"
  >
    <span>
      if era.ruler is some(id) { {house.family.person(id).name} } else { "empty" }
    </span>
    if era.displaced is not none {
      <i role="img" aria-label="Begins by force"><Icon name={icons.swords}/></i>
    }
  </li>
}
