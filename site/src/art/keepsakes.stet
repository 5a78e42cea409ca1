// A small round picture for each memory, 64 units across and centered on the origin.
import ../story/people { Memory }
import ./props { At, Ferry, Jug, Letter }

pub view Keepsake(memory: Memory) {
  <g class="keepsake" data-memory={memory.name}>
    <circle class="white" r="31"/>
    match memory {
      :ledger => {
        <path
          class="linen"
          d="M 0 -12 q -10 -6 -22 -3 v 28 q 12 -3 22 3 q 10 -6 22 -3 v -28 q -12 -3 -22 3 v 28"
        />
        <path
          class="fine"
          d="M -17 -8 v 14 M -13 -8 v 14 M -9 -8 v 14 M -5 -7 v 14 M -19 4 l 16 -10 M 5 -6 h 12 M 5 0 h 12 M 5 6 h 7"
        />
      }
      :hand => {
        <path
          class="potter skin"
          d="M -8 22 l -9 -17 q 2 -7 8 1 v -20 q 3 -5 5.5 0 v -4 q 3 -5 5.5 0 v 2 q 3 -5 5.5 0 v 5 q 3 -5 5.5 0 v 20 l -3 13 z"
        />
        <path
          class="fine"
          d="M -3.5 -14 v 12 M 2 -16 v 14 M 7.5 -11 v 10 M -18 -14 q -4 5 -3 10 M 19 -12 q 4 6 2 13"
        />
      }
      :jug => <At x={0} y={22} scale={0.76}><Jug/></At>
      :quay => {
        <path class="sea" d="M -29.3 10 h 58.6 a 31 31 0 0 1 -58.6 0 z"/>
        <At x={8} y={11} scale={0.5}><Ferry/></At>
        <path d="M -30 4 h 16 M -18 0 v 18 M -25 4 v 10"/>
      }
      :bucket => {
        <path class="clay" d="M -13 -5 l 1 -14 l 11 14 l 9 -17 l 6 17"/>
        <path class="sea" d="M -18 -6 h 36 l -5 27 h -26 z"/>
        <path class="fine" d="M -18 -5 q 18 24 36 0"/>
      }
      :letter => <At x={0} y={14} scale={0.78}><Letter/></At>
    }
  </g>
}
