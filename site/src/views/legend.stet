// Says what the tree's colors and numbers mean.
import icons { Icon }

pub view Legend() {
  <ul class="legend" aria-label="Key to the tree">
    <li><i class="royal"></i>"Of the blood"</li>
    <li><i class="other"></i>"Not of the blood"</li>
    <li><i class="future"></i>"Not yet born"</li>
    <li><i class="past"></i>"Dead"</li>
    <li><i class="rank gold">"1"</i>"Place in line"</li>
    <li><i class="force"><Icon name={icons.swords}/></i>"Taken by force"</li>
    <li><i class="far"></i>"Distant parent"</li>
  </ul>
}
