// Each kind of fruit has its own shape as well as its own color.
import ./ladder { Kind }

pub view FruitShape(kind: Kind) {
  <path class="skin skin-{kind.name}" d={skin(kind)}/>
  <path class="shine" d={if kind == :pear { "M-11 12q-1-6 3-10" } else { "M-12 0q0-7 5-10" }}/>
  <g transform={if kind == :apple { "translate(0 -16)" } else { "translate(0 -22)" }}>
    <path class="stalk" d="M0 0q0-7-4-11"/>
    <path class="leaf" d="M0-3q4-12 17-9-4 12-17 9Z"/>
  </g>
}

table skin(kind: Kind) -> Str {
  :apple => "M0-16C12-26 26-15 23 3 21 18 9 26 0 21-9 26-21 18-23 3-26-15-12-26 0-16Z"
  :pear  => "M0-24C11-24 9-11 16-2 27 13 15 26 0 26S-27 13-16-2C-9-11-11-24 0-24Z"
  :plum  => "M0-22C25-24 26 21 0 24-26 21-25-24 0-22ZM3-21Q12 0 4 20"
}

pub view FruitIcon(kind: Kind) {
  <svg class="fruit-icon" viewBox="-30 -37 60 66" aria-hidden="true"><FruitShape kind={kind}/></svg>
}
