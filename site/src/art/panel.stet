// One panel of the comic, which is 400 units square. Each beat has two, back to back: one as the
// speaker lived it, and one as the listener did.
import ../story/lines { Line, speaker_at }
import ../story/people { Role }
import ./figures { Figure }
import ./lettering { rows_of }

pub const panel_size = 400

pub view Panel(side: Role, line: Line) {
  live is_own = speaker_at(line.beat) == side

  <g class="panel side-{side.name}">
    <rect class="paper" width={panel_size} height={panel_size}/>
    <svg x="12" y="14" width="376" height="372" viewBox="12 14 376 372">
      <rect class="wall" width={panel_size} height={panel_size}/>
      <g transform="translate(100 190)">
        <Figure role={side} look={if @is_own { :speaking } else { :plain }} pose={:folded}/>
      </g>
      <g transform="translate(300 190) scale(-1 1)">
        <Figure
          role={side.other()}
          look={if @is_own { :guarded } else { :speaking }}
          pose={:resting}
        />
      </g>
    </svg>
    <rect class="frame" x="12" y="14" width="376" height="372"/>
    <Balloon words={line.words} speaker_x={if @is_own { 100 } else { 300 }}/>
  </g>
}

view Balloon(words: Str, speaker_x: Int) {
  live rows = rows_of(words, 21)
  live width = (@rows.map(row => row.char_count()).max() else 0) * 12 + 44
  live height = @rows.size * 27 + 22
  live left = (speaker_x - @width / 2).clamp(24, 376 - @width)
  live top = 102 - @height - (if @rows.size == 1 { 10 } else { 0 })
  live tail_x = if speaker_x < 200 { speaker_x + 34 } else { speaker_x - 34 }
  live lean = if speaker_x < 200 { -10 } else { 10 }

  <g class="balloon">
    <rect class="white" x={@left} y={@top} width={@width} height={@height} rx="22"/>
    <path
      class="white"
      d="M {@tail_x - 10} {@top + @height - 2} v 2 q 4 12 {@lean + 10} 24 q {4 - @lean} -12 {10 - @lean} -24 v -2"
    />
    for i, row in @rows key i {
      <text class="lettering speech" x={@left + @width / 2} y={@top + 32 + i * 27}>{row}</text>
    }
  </g>
}
