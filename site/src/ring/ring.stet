// Draws the comic on the ring. SVG has no perspective, so each slice of the paper is a small SVG of
// its own, which CSS warps into place. One em is the width of a panel.
import ../art/panel { Panel, panel_size }
import ../rules/hearing { Exchange }
import ../rules/position { beat_at, side_at }
import ../rules/script { Script }
import ../story/people { Role }
import ./band { Slice, slices_at, slices_per_panel }
import ./quad { Quad }

const slice_width = panel_size / slices_per_panel

// Each slice laps this far over the next, so that no hairline shows between them.
const overlap = 2

pub view Ring(script: Script, heard: [Exchange], position: F64) {
  live slices = slices_at(position)

  <div class="ring" aria-hidden="true">
    <Faces script={script} heard={heard}/>
    <svg class="edges" viewBox="-2 -2 4 4">
      for slice in @slices if slice.quad.warp() is none {
        <path class="side-{slice.side.name}" d={outline(slice.quad)}/>
      }
    </svg>
    for slice in @slices { <PaperSlice slice={slice}/> }

    // Warped pictures are a little soft, so a sharp copy covers the one in front while it's still.
    if position == position.round() {
      <Front script={script} heard={heard} position={position.to_int_clamped()}/>
    }
  </div>
}

// Each of the twenty panels is drawn once, for its slices to refer to.
view Faces(script: Script, heard: [Exchange]) {
  <svg width="0" height="0">
    <defs>
      for side in Role.all {
        for beat, exchange in script.exchanges() key beat {
          <g id="face-{side.name}-{beat}">
            <Panel side={side} exchange={exchange} is_heard={heard.has(exchange)}/>
          </g>
        }
      }
    </defs>
  </svg>
}

view Front(script: Script, heard: [Exchange], position: Int) {
  live exchange = script.exchange_at(beat_at(position))

  <svg class="front" viewBox="0 0 {panel_size} {panel_size}">
    <Panel side={side_at(position)} exchange={@exchange} is_heard={heard.has(@exchange)}/>
  </svg>
}

view PaperSlice(slice: Slice) {
  warp = slice.quad.warp() else return
  across = warp.across * F64(slices_per_panel)
  recede_x = warp.recede.x * F64(slices_per_panel)

  <div
    class="slice side-{slice.side.name}"
    style.width="{F64(slice_width + overlap) / F64(panel_size)}em"
    style.z-index={1000 - (slice.depth * 100.0).to_int_clamped(0, 999)}
    style.filter="brightness({slice.light})"
    style.transform="translate({warp.origin.x}em, {warp.origin.y}em) matrix({across.x}, {across.y}, {warp.down.x}, {warp.down.y}, 0, 0) perspective(1em) matrix3d(1, 0, {-recede_x}, 0, 0, 1, {-warp.recede.y}, 0, 0, 0, 1, 0, 0, 0, 0, 1)"
  >
    <svg
      viewBox="{slice.column * slice_width} 0 {slice_width + overlap} {panel_size}"
      preserveAspectRatio="none"
    >
      <use href="#face-{slice.side.name}-{slice.beat}"/>
    </svg>
  </div>
}

fn outline(quad: Quad) -> Text {
  corners = [quad.top_left, quad.top_right, quad.bottom_right, quad.bottom_left]
  "M {corners.map(corner => "{corner.x} {corner.y}").join(" L ")} z"
}
