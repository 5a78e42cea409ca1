// The ten scenes, as they look from Berit's side of the paper, with her on the left.
import ../story/lines { Beat }
import ../story/people { Role }
import ./figures { Figure, Look, Pose }
import ./props { At, Bag, Bowl, Cat, Door, Ferry, Jug, Kiln, Letter, Logs, Outlook, Shelf, Wheel }

// Where someone's head is, how near they stand and what their arm is doing.
pub data Mark { x: Int, y: Int, scale: F64, pose: Pose }

fn mark(x: Int, y: Int, scale: F64, pose: Pose) -> Mark { Mark { x, y, scale, pose } }

table blocking(beat: Beat) -> (Mark, Mark) {
  0 => (mark(84, 184, 1.0, :folded), mark(312, 176, 1.0, :resting))
  1 => (mark(92, 192, 1.1, :reaching), mark(326, 178, 0.8, :resting))
  2 => (mark(76, 186, 0.85, :resting), mark(302, 190, 1.2, :raised))
  3 => (mark(96, 196, 1.15, :raised), mark(316, 190, 0.95, :folded))
  4 => (mark(80, 182, 1.0, :resting), mark(312, 174, 1.0, :reaching))
  5 => (mark(92, 190, 1.2, :raised), mark(322, 186, 1.0, :resting))
  6 => (mark(82, 204, 1.45, :resting), mark(320, 200, 1.45, :resting))
  7 => (mark(76, 184, 1.0, :folded), mark(326, 178, 1.0, :folded))
  8 => (mark(70, 188, 1.0, :resting), mark(332, 180, 1.0, :resting))
  9 => (mark(88, 192, 1.15, :folded), mark(306, 184, 0.75, :resting))
}

pub fn mark_of(role: Role, beat: Beat) -> Mark {
  if role == :potter { blocking(beat).0 } else { blocking(beat).1 }
}

pub view Scene(beat: Beat, potter: Look, apprentice: Look) {
  <Backdrop beat={beat}/>
  <Actor role={:potter} mark={mark_of(:potter, beat)} look={potter}/>
  <Actor role={:apprentice} mark={mark_of(:apprentice, beat)} look={apprentice}/>
  <Foreground beat={beat}/>
}

view Actor(role: Role, mark: Mark, look: Look) {
  live facing = if role == :potter { 1.0 } else { -1.0 }

  <g transform="translate({mark.x} {mark.y}) scale({mark.scale * @facing} {mark.scale})">
    <Figure role={role} look={look} pose={mark.pose}/>
  </g>
}

view Backdrop(beat: Beat) {
  match beat {
    0 => {
      <At x={316} y={400}><Door/></At>
      <At x={186} y={392}><Logs/></At>
      <At x={186} y={234} scale={0.9}><Cat/></At>
    }
    1 => <At x={330} y={400}><Door/></At>
    2 => {
      <At x={170} y={250}><Outlook width={110} height={126} sea_height={44}/></At>
      <At x={182} y={210} scale={0.35}><Ferry/></At>
    }
    3 => {
      <At x={200} y={128}><Shelf/></At>
      <path class="wood" d="M 0 236 h 400 v 9 h -400 z"/>
      <At x={222} y={236} scale={1.25}><Jug/></At>
      <At x={200} y={350}><Shelf/></At>
    }
    4 => <circle class="glow" cx="212" cy="246" r="82"/>
    5 => {
      <circle class="glow" cx="176" cy="236" r="110"/>
      <path class="wood" d="M 0 340 h 400 v 60 h -400 z"/>
      <At x={236} y={340} scale={0.9}><Cat/></At>
    }
    6 => <circle class="glow" cx="200" cy="250" r="130"/>
    7 => <At x={200} y={326}><Kiln/></At>
    8 => {
      <At x={200} y={290}><Outlook width={176} height={172} sea_height={62}/></At>
      <At x={206} y={236} scale={1.1}><Ferry/></At>
    }
    9 => {
      <At x={296} y={400}><Outlook width={156} height={330} sea_height={170}/></At>
      <At x={248} y={234} scale={0.6}><Ferry/></At>
      <At x={180} y={388} scale={1.1}><Cat/></At>
    }
  }
}

view Foreground(beat: Beat) {
  match beat {
    0 => <At x={312} y={404}><Bag/></At>
    1 => <At x={216} y={388}><Wheel/></At>
    2 => <At x={214} y={280} scale={1.1}><Letter/></At>
    4 => <At x={216} y={272} scale={1.1}><Bowl/></At>
    5 => <At x={186} y={272} scale={1.2}><Bowl/></At>
    6 => {
      <At x={200} y={300} scale={1.3}><Bowl/></At>
      <path
        class="fine"
        d="M 146 238 q -6 6 -4 14 M 254 238 q 6 6 4 14 M 186 232 l -2 -10 M 214 232 l 2 -10"
      />
      <g class="potter"><Forearm/></g>
      <g class="apprentice mirrored"><Forearm/></g>
    }
    9 => <At x={310} y={376} scale={0.8}><Bag/></At>
    else => {}
  }
}

// An arm that comes up from below the frame, to hold the bowl in the close-up.
view Forearm() {
  <At x={162} y={290} scale={1.3}>
    <path class="sleeve-edge" d="M -44 84 L -5 12"/>
    <path class="sleeve" d="M -44 84 L -5 12"/>
    <circle class="skin" r="12"/>
  </At>
}
