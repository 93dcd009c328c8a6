// The pickers' names, and how they look from above.
import ./plan { Picker }

const names: List<Text> = ["Hazel", "Rowan", "Olive", "Basil", "Ivy"]

pub fn name(picker: Picker) -> Text { names[picker] }

pub view PickerShape(picker: Picker) {
  <g class="shirt-{picker}">
    <path class="hands" d="M-38-16h0M38-16h0"/>
    <path class="sleeves" d="M-36-7Q-32 14 0 14T36-7"/>
    <circle class="straw" r="25"/>
    <circle class="weave" r="20"/>
    <circle class="band" r="15"/>
    <circle class="straw" cx="-1" cy="-2" r="10"/>
  </g>
}

pub view PickerIcon(picker: Picker) {
  <svg class="picker-icon" viewBox="-48 -32 96 64" aria-hidden="true">
    <PickerShape picker={picker}/>
  </svg>
}
