// Crowns, the throne and coats of arms. Each is drawn about the origin of an SVG.
import ../rules/person { Person, Sex }
import ../state/crowns { Metal }

// The two crowns differ in shape as well as in color.
table crown_outline(metal: Metal) -> Str {
  :gold   => "M-13-4 -17-20-8-12 0-25 8-12 17-20 13-4Z"
  :silver => "M-13-4C-23-19-8-23-2-18V-22H-5V-25H-2V-28H2V-25H5V-22H2V-18C8-23 23-19 13-4Z"
}

pub view CrownShape(metal: Metal) {
  <g class="crown-shape {metal.name}">
    <path d={crown_outline(metal)}/>
    <rect x="-14" y="-5" width="28" height="5" rx="1.5"/>
    <circle class="jewel" cy="-10" r="2.6"/>
  </g>
}

pub view CrownIcon(metal: Metal) {
  <svg class="crown-icon" viewBox="-20 -30 40 34" aria-hidden="true">
    <CrownShape metal={metal}/>
  </svg>
}

pub view Throne() {
  <g class="throne-shape">
    <path d="M-19 26V-4L-12 1 0-13 12 1 19-4V26Z"/>
    <path d="M-26 16H-20V26H20V16H26V46H19V35H-19V46H-26Z"/>
  </g>
}

// As in heraldry, a man bears his arms on a shield, and a woman on a lozenge.
table field(sex: Sex) -> Str {
  :male   => "M-12-14H12V1C12 9 5 13 0 16-5 13-12 9-12 1Z"
  :female => "M0-17 15 0 0 17-15 0Z"
  :other  => "M0-14A14 14 0 1 1 0 14 14 14 0 1 1 0-14Z"
}

// There are seven charges and six tinctures, so 42 people in a row all have different arms.
table charge(number: Int) -> Str {
  0    => "M0-8 2-2.5 8-2.5 3 1 5 7 0 3.5-5 7-3 1-8-2.5-2-2.5Z"  // A star
  1    => "M-2-8H2V-2H8V2H2V8H-2V2H-8V-2H-2Z"                    // A cross
  2    => "M-7 1 0-7 7 1V6L0-2-7 6Z"                             // A chevron
  3    => "M-4-6A7 7 0 1 0 4-6 5 5 0 1 1-4-6Z"                   // A crescent
  4    => "M-5 7V-7H-3V-4H-1V-7H1V-4H3V-7H5V7H2V2H-2V7Z"         // A tower
  5    => "M0 7C-13-2-4-10 0-3 4-10 13-2 0 7Z"                   // A heart
  else => "M0-9 6 4H1V8H-1V4H-6Z"                                // A fir
}

table tincture(number: Int) -> Literal {
  0    => "#2a8a8f"
  1    => "#b5364a"
  2    => "#3c6cc9"
  3    => "#35854f"
  4    => "#8a52b8"
  else => "#b9642a"
}

pub view Arms(person: Person) {
  <path class="field" d={field(person.sex)} fill={tincture(person.id.floor_mod(6))}/>
  <path class="charge" d={charge(person.id.floor_mod(7))}/>
}

pub view ArmsIcon(person: Person) {
  <svg class="arms-icon" viewBox="-16 -18 32 36" aria-hidden="true"><Arms person={person}/></svg>
}
