// Berit and Jun. Each is drawn facing right, with the middle of the head at the origin.
import ../story/people { Role }

pub table Look | brows: Str                                   | mouth: Str {
  guarded      | "M -4 -14 h 14 M 21 -14 h 11"                | "M 8 23 h 14"
  plain        | "M -4 -15 q 7 -4 14 -1 M 21 -16 q 6 -3 11 0" | "M 8 23 q 7 1 14 0"
  speaking     | "M -4 -16 q 7 -5 14 -2 M 21 -18 q 6 -3 11 1" | "M 9 25 q 1 -5 7 -5 q 5 0 5 5 q -6 3 -12 0 z"
  hurt         | "M -5 -12 q 9 -1 15 -9 M 21 -21 q 4 7 12 8"  | "M 7 26 q 8 -7 15 -1"
  eased        | "M -4 -16 q 7 -6 14 -3 M 21 -19 q 6 -3 11 2" | "M 4 19 q 9 11 20 0"
}

// The arm is one thick line from the shoulder, and the hand is at its end.
pub table Pose | arm: Str                             | hand_x: Int | hand_y: Int {
  resting      | "M -16 72 Q -30 125 -8 172"          | -5          | 180
  folded       | "M -16 72 Q -34 132 -6 132 L 30 122" | 38          | 119
  reaching     | "M -12 72 Q 4 128 36 122 L 70 108"   | 79          | 104
  raised       | "M -12 72 Q 6 136 36 116 L 54 84"    | 58          | 75
}

pub view Figure(role: Role, look: Look, pose: Pose) {
  <g class="figure {role.name}" data-look={look.name}>
    <path class="skin" d="M -11 26 v 28 h 24 v -28"/>
    <path class="coat" d="M -56 320 C -58 150 -56 52 -10 46 h 22 C 52 54 52 150 54 320 z"/>
    match role {
      :potter => <Apron/>
      :apprentice => <Scarf/>
    }
    <g class="head-{look.name}"><Head role={role} look={look}/></g>
    <path class="sleeve-edge" d={pose.arm}/>
    <path class="sleeve" d={pose.arm}/>
    <circle class="skin" cx={pose.hand_x} cy={pose.hand_y} r="11"/>
  </g>
}

view Apron() {
  <path class="linen" d="M -2 84 h 44 q 11 70 12 236 h -84 q 0 -150 28 -236 z"/>
  <path d="M -2 84 l -8 -37 M 38 84 l -20 -36 M 8 160 h 30 v 26 h -30 z"/>
}

view Scarf() {
  <path d="M 26 66 q 8 90 8 254"/>
  <path class="ochre" d="M 12 56 l 20 -2 l 9 52 l -20 4 z"/>
  <path class="ochre" d="M -22 38 q 22 12 46 0 q 8 10 3 20 q -26 13 -53 0 q -3 -11 4 -20 z"/>
}

pub view Head(role: Role, look: Look) {
  if role == :potter { <circle class="hair" cx="-31" cy="-34" r="17"/> }
  <path
    class="skin"
    d="M -35 -4 C -35 -52 37 -52 37 -4 C 38 24 26 40 6 40 C -18 40 -35 22 -35 -4 z"
  />
  match role {
    :potter => {
      <path
        class="hair"
        d="M -32 14 C -56 -44 18 -62 35 -22 C 22 -32 8 -32 -2 -29 C -8 -16 -20 -8 -32 14 z"
      />
      <path
        class="fine"
        d="M -28 -12 q 4 -20 22 -26 M -4 14 q -2 7 1 12 M -8 -4 l -14 2 M 13 -4 h 5"
      />
      <path class="fine" d="M -8 -3 a 10.5 10.5 0 1 0 0 -.1 M 18 -3 a 9.5 10 0 1 0 0 -.1"/>
    }
    :apprentice => {
      <path
        class="hair"
        d="M -31 16 C -46 0 -46 -28 -32 -38 l -4 -9 l 15 1 C 0 -58 22 -52 32 -42 l 13 -3 l -5 10 l 5 11 l -14 -4 l -9 3 l -7 -5 l -12 6 l -8 -3 C -14 -12 -22 -6 -31 16 z"
      />
    }
  }
  <path class="skin" d="M -21 0 c -14 -8 -16 16 0 14"/>
  <Face look={look}/>
}

view Face(look: Look) {
  match look {
    :eased => {
      <ellipse class="blush" cx="-3" cy="13" rx="8" ry="5"/>
      <path d="M -2 -1 q 5 -7 10 0 M 23 -1 q 4 -7 9 0"/>
    }
    :guarded => <path d="M -2 -3 q 5 4 10 0 M 23 -3 q 4 4 9 0"/>
    else => <path class="eyes" d="M 4 -4 v 2 M 27 -4 v 2"/>
  }
  <path d={look.brows}/>
  <path d="M 17 1 l 6 10 l -7 2"/>
  <path class.ink={look == :speaking} d={look.mouth}/>
}
