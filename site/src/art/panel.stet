// One panel of the comic, which is 400 units square. Each beat has two, back to back: one as the
// speaker lived it, and one as the listener did.
import ../rules/hearing { Exchange }
import ../story/lines { speaker_at }
import ../story/people { Effect, Role }
import ./figures { Look }
import ./keepsakes { Keepsake }
import ./lettering { rows_of }
import ./scenes { Scene, mark_of }

pub const panel_size = 400

// These are the most characters in a row.
const speech_width = 21
const thought_width = 31

pub table look_after(effect: Effect) -> Look {
  :hurts(_) => :hurt
  :eases(_) => :eased
  :passes   => :plain
}

// What a line did is only ever drawn on its listener's side, and only once it has been heard there.
pub view Panel(side: Role, exchange: Exchange, is_heard: Bool) {
  live shows_thought = is_heard and exchange.listener() == side
  live speaker = speaker_at(exchange.line.beat)
  live speaker_x = mark_of(@speaker, exchange.line.beat).x

  fn look_of(role: Role) -> Look {
    if role == @speaker { return :speaking }
    if @shows_thought { look_after(exchange.effect()) } else { :guarded }
  }

  // Jun's side is the same picture seen from behind, so whoever you are, you stand on the left.
  live is_mirrored = side == :apprentice

  <g class="panel side-{side.name}">
    <rect class="paper" width={panel_size} height={panel_size}/>
    <svg x="12" y="14" width="376" height="372" viewBox="12 14 376 372">
      <rect class="wall" width={panel_size} height={panel_size}/>
      <g class.mirrored={@is_mirrored}>
        <Scene
          beat={exchange.line.beat}
          potter={look_of(:potter)}
          apprentice={look_of(:apprentice)}
        />
      </g>
    </svg>
    <rect class="frame" x="12" y="14" width="376" height="372"/>
    <Balloon
      words={exchange.line.words}
      speaker_x={if @is_mirrored { panel_size - @speaker_x } else { @speaker_x }}
    />
    if @shows_thought { <Thought exchange={exchange}/> }
  </g>
}

view Thought(exchange: Exchange) {
  live memory = exchange.effect().memory()
  live rows = rows_of(exchange.reading().thought, thought_width)

  <g class="thought {look_after(exchange.effect()).name}">
    <rect class="caption" x="12" y="308" width="376" height="78"/>
    if @memory is some(memory) {
      <g transform="translate(52 347)"><Keepsake memory={memory}/></g>
    }
    for i, row in @rows key i {
      <text
        class="lettering"
        x={if @memory is none { 200 } else { 236 }}
        y={364 - @rows.size * 11 + i * 22}
      >
        {row}
      </text>
    }
  </g>
}

view Balloon(words: Str, speaker_x: Int) {
  live rows = rows_of(words, speech_width)
  live width = (@rows.map(row => row.char_count()).max() else 0) * 12 + 44
  live height = @rows.size * 27 + 22
  live left = (speaker_x - @width / 2).clamp(24, 376 - @width)
  live top = 102 - @height - (if @rows.size == 1 { 10 } else { 0 })
  live tail_x = if speaker_x < 200 { speaker_x + 34 } else { speaker_x - 34 }
  live lean = if speaker_x < 200 { -10 } else { 10 }

  <g class="balloon">
    <rect class="white" x={@left} y={@top} width={@width} height={@height} rx="22"/>
    <path
      class="white"
      d="M {@tail_x - 10} {@top + @height - 2} v 2 q 4 12 {@lean + 10} 24 q {4 - @lean} -12 {10 - @lean} -24 v -2"
    />
    for i, row in @rows key i {
      <text class="lettering speech" x={@left + @width / 2} y={@top + 32 + i * 27}>{row}</text>
    }
  </g>
}
