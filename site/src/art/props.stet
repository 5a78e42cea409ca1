// The things in the pottery. Each stands with the middle of its foot at the origin.

pub view At(x: Int, y: Int, scale: F64 = 1.0, children: view()) {
  <g transform="translate({x} {y}) scale({scale})">children()</g>
}

pub view Bowl() {
  <path class="clay" d="M -13 -7 v 7 h 26 v -7"/>
  <path class="glaze" d="M -36 -36 q 2 31 36 31 q 34 0 36 -31 z"/>
  <ellipse class="linen" cy="-36" rx="36" ry="7"/>
  <path class="shine" d="M -24 -23 q 3 7 10 10"/>
}

pub view Jug() {
  <path d="M 10 -48 q 24 -4 11 26"/>
  <path
    class="blue"
    d="M -13 0 C -30 -22 -20 -36 -9 -44 l -8 -14 h 29 l -3 14 C 22 -36 30 -22 13 0 z"
  />
  <path class="shine" d="M -11 -30 q -5 8 -2 16"/>
}

pub view Jar() {
  <path class="clay" d="M -12 0 C -26 -18 -24 -32 -10 -36 v -7 h 20 v 7 C 24 -32 26 -18 12 0 z"/>
  <path class="fine" d="M -19 -22 q 19 7 38 0"/>
}

pub view Cup() {
  <path class="linen" d="M -13 -24 h 26 l -3 24 h -20 z"/>
  <path class="fine" d="M -12 -17 h 24"/>
}

pub view Shelf() {
  <path class="wood" d="M -200 0 h 400 v 9 h -400 z"/>
  for x in -165..200 by 110 {
    <At x={x} y={0}><Jar/></At>
    <At x={x + 38} y={0}><Cup/></At>
    <At x={x + 72} y={0} scale={0.5}><Bowl/></At>
  }
}

pub view Wheel() {
  <path class="wood" d="M -10 -52 v 52 h 20 v -52"/>
  <ellipse class="wood" cy="-56" rx="66" ry="13"/>
  <ellipse class="shade" cy="-62" rx="66" ry="13"/>
  <At x={0} y={-60} scale={1.5}><Jar/></At>
  <path class="fine" d="M -50 -62 q 6 5 18 6 M 50 -62 q -6 5 -18 6"/>
}

pub view Kiln() {
  <path class="wood" d="M -16 -170 v -200 h 32 v 200"/>
  <path class="shade" d="M -95 0 v -90 a 95 95 0 0 1 190 0 v 90 z"/>
  <path
    class="fine"
    d="M -70 -152 h 140 M -90 -122 h 180 M -30 -152 v 30 M 30 -152 v 30 M 0 -184 v 32"
  />
  <path class="ink" d="M -44 0 v -62 a 44 44 0 0 1 88 0 v 62 z"/>
  <path
    class="clay"
    d="M -34 0 q -10 -44 10 -70 q 2 16 10 18 q 2 -26 16 -44 q 2 28 14 38 q 8 -4 8 -16 q 22 34 10 74 z"
  />
  <path class="ochre" d="M -18 0 q -8 -26 8 -40 l 5 8 q 2 -16 9 -24 q 24 30 14 56 z"/>
}

pub view Door() {
  <path class="wood" d="M -62 0 v -300 h 124 v 300"/>
  <path class="fine" d="M -21 0 v -300 M 21 0 v -300"/>
  <path d="M -62 -250 h 50 M -62 -70 h 50"/>
}

// The water, as it's seen through a window or a door.
pub view Outlook(width: Int, height: Int, sea_height: Int) {
  <rect class="white" x={-width / 2} y={-height} width={width} height={height}/>
  <circle class="sun" cx={-width / 4} cy={-sea_height - 44} r="17"/>
  <rect class="sea" x={-width / 2} y={-sea_height} width={width} height={sea_height}/>
  <path
    class="shine"
    d="M -44 {20 - sea_height} q 6 -6 12 0 t 12 0 M 8 {30 - sea_height} q 6 -6 12 0 t 12 0"
  />
  <rect class="frame" x={-width / 2} y={-height} width={width} height={height}/>
}

pub view Ferry() {
  <path class="clay" d="M 0 -26 v -16 h 11 v 16"/>
  <path class="white" d="M -20 -12 v -15 h 40 v 15"/>
  <path class="ink" d="M -34 -13 h 68 l -8 13 h -50 z"/>
  <path class="fine" d="M -11 -20 h 3 M -1 -20 h 3 M 9 -20 h 3 M 7 -48 q 4 -9 12 -5 t 13 -6"/>
}

pub view Bag() {
  <path d="M -15 -52 q 15 -26 30 0"/>
  <rect class="ochre" x="-44" y="-52" width="88" height="54" rx="7"/>
  <path d="M -25 -52 v 54 M 25 -52 v 54"/>
}

pub view Logs() {
  for row in 0..6 {
    for column in 0..4 - row % 2 {
      x = column * 30 + row % 2 * 15 - 45
      <circle class="shade" cx={x} cy={-15 - row * 26} r="15"/>
      <circle class="fine" cx={x} cy={-15 - row * 26} r="6"/>
    }
  }
}

pub view Letter() {
  <rect class="white" x="-27" y="-36" width="54" height="36"/>
  <path class="fine" d="M -27 -36 l 27 21 l 27 -21"/>
  <circle class="clay" cy="-15" r="5"/>
}

pub view Cat() {
  <path class="tail" d="M 12 -4 q 24 2 19 -22"/>
  <path
    class="ink"
    d="M -16 0 q -4 -24 6 -34 q -7 -8 -4 -23 l 9 7 h 10 l 9 -7 q 3 15 -4 23 q 10 10 6 34 z"
  />
  <path class="cat-eyes" d="M -5 -43 v 2 M 5 -43 v 2"/>
}
