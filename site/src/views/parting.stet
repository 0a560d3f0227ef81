// Says where the two crowns part, while two customs are compared.
import icons { Icon }
import ../rules/story
import ../state/crowns
import ../state/house
import ../state/playback

pub view PartingBanner() {
  <div class="parting" role="status">
    if crowns.parting is some(parting) {
      <Icon name={icons.split}/>
      <p>
        <strong>{story.parting_headline(house.family, parting)}</strong>
        <span>" {outcome(parting.year)}"</span>
      </p>
      <button class="small" on.click={playback.go_to(parting.year)}>"Go to {parting.year}"</button>
    } else {
      <Icon name={icons.equal}/>
      <p>
        <strong>"The claims never part."</strong><span>" Both customs give the same reigns."</span>
      </p>
    }
  </div>
}

fn outcome(year: Int) -> Text {
  var sentences = crowns.histories.map(history => story.verdict(history.succession, year))
  if crowns.reunion is some(met) { sentences.push("They meet again in {met}.") }
  sentences.join(" ")
}
