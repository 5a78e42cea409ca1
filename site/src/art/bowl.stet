import ../rules/ending { Ending }
import ./props { Bowl }

// Jun's bowl is cracked on the side of whoever was hurt, and is Berit's blue if all is well.
pub view EndingBowl(ending: Ending) {
  <g class.whole={ending == :whole}><Bowl/></g>
  if ending is :cracked | :potter_pays {
    <path class="fine" d="M -16 -30 l 5 7 l -5 5 l 7 5 l -2 7"/>
  }
  if ending is :cracked | :apprentice_pays {
    <path class="fine" d="M 18 -30 l -6 6 l 6 5 l -8 5 l 1 8"/>
  }
}
