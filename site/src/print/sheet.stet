// The ring as one sheet of paper to cut out. Lengths are millimeters, and it fits A4 or Letter.
//
// Each strip has Berit's side above Jun's, and is folded along its length. That puts every panel
// behind its twin and upside down to it, which the half twist then sets right.
import ../art/panel { Panel, panel_size }
import ../rules/ending { ending_of }
import ../rules/script { Script }
import ../story/people { Role }

const panel_mm = 44
const panels_per_strip = 5
const strip_length = panel_mm * panels_per_strip

pub const instructions: List<Text> = [
  "Cut out both strips, with their tabs.",
  "Fold each along its dashed line, pictures outward, and glue it shut except at the start.",
  "Glue the tab of strip 1 inside the start of strip 2, with both orange sides facing you.",
  "Give one end a half twist, so that orange meets green, and glue the last tab inside.",
]

pub view Sheet(script: Script) {
  <svg
    class="cut-out"
    viewBox="0 0 258 186"
    role="img"
    aria-label="Two strips of the comic, to cut out"
  >
    <g transform="translate(1 2)"><Strip script={script} number={1}/></g>
    <g transform="translate(1 96)"><Strip script={script} number={2}/></g>
    <g class="lettering" transform="translate(252 2) rotate(90)">
      <text font-size="5">"The One-Sided Quarrel: {ending_of(script).title}"</text>
      for i, step in instructions key i {
        <text y={6 + i * 4} font-size="3.2">"{i + 1}. {step}"</text>
      }
    </g>
  </svg>
}

view Strip(script: Script, number: Int) {
  <g class="strip">
    for row, side in Role.all key row {
      for column in 0..panels_per_strip {
        exchange = script.exchange_at((number - 1) * panels_per_strip + column)
        <g
          class="cell"
          transform="translate({column * panel_mm} {row * panel_mm}) scale({F64(panel_mm) / F64(panel_size)})"
        >
          <Panel side={side} exchange={exchange} is_heard={true}/>
        </g>
      }
    }
    <path
      class="cut"
      d="M 0 0 H {strip_length} l 9 4 V {panel_mm - 4} l -9 4 V {2 * panel_mm} H 0 z"
    />
    <path class="cut" d="M 0 {panel_mm} H {strip_length}" stroke-dasharray="2 1.5"/>
    <text class="lettering" font-size="3.2" transform="translate({strip_length + 3} 11) rotate(90)">
      "Strip {number}: glue here"
    </text>
  </g>
}
