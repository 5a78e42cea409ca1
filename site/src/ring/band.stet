// The shape of the paper ring. Lengths are in panels, and the origin is the middle of the panel in
// front. The shape never moves: it's flat in front and has its half twist behind, and the paper
// slides through it. So a lap brings the same piece of paper back with its other side out.
import math { pi }
import ../story/lines { Beat, beat_count }
import ../story/people { Role }
import ./quad { Point, Quad }

pub const slices_per_panel = 8

const length = F64(beat_count)

// From above, the ring is a racetrack with two straights of one panel each.
const bend_length = length / 2.0 - 1.0
const bend_radius = bend_length / pi

// The paper stays upright for this far on each side of the front, so that it can be read.
const upright_length = 1.7

const eye_distance = 2.3
const eye_height = 1.5

// A thin upright piece of a panel, which is flat enough to draw in one go.
pub data Slice {
  key number: Int,
  beat: Beat,
  // Which of its panel's slices this is, from the left.
  column: Int,
  // The side of the paper that can be seen.
  side: Role,
  quad: Quad,
  depth: F64,
  // This is 1 in front, and less where the paper turns from the light.
  light: F64,
}

// `position` is how many panels have gone by since the start of the tale.
pub fn slices_at(position: F64) -> List<Slice> {
  List.filled_by(beat_count * slices_per_panel, number => slice_at(position, number))
}

fn slice_at(position: F64, number: Int) -> Slice {
  width = 1.0 / F64(slices_per_panel)
  start = F64(number) * width - position - 0.5
  (left, right) = (place_at(start), place_at(start + width))
  middle = place_at(start + width / 2.0)
  quad = Quad {
    top_left: left.on_screen(0.5),
    top_right: right.on_screen(0.5),
    bottom_right: right.on_screen(-0.5),
    bottom_left: left.on_screen(-0.5),
  }

  Slice {
    number,
    beat: number / slices_per_panel,
    column: number % slices_per_panel,
    side: if quad.faces_us() { :potter } else { :apprentice },
    quad: if quad.faces_us() { quad } else { quad.turned_over() },
    depth: middle.depth,
    light: middle.light(),
  }
}

// A point on the line down the middle of the paper. `heading` is how far the paper has turned since
// the front, and `twist` is how far it has rolled.
data Place { x: F64, depth: F64, heading: F64, twist: F64 }

fn place_at(distance: F64) -> Place {
  around = distance.floor_mod(length)
  from_front = min(around, length - around)
  bend = ((from_front - 0.5) / bend_radius).clamp(0.0, pi)
  x = min(from_front, 0.5) + bend_radius * bend.sin() - max(from_front - 0.5 - bend_length, 0.0)
  direction = if around < length / 2.0 { 1.0 } else { -1.0 }
  Place {
    x: x * direction,
    depth: bend_radius * (1.0 - bend.cos()),
    heading: bend * direction,
    twist: pi * ((distance / length).floor().floor_mod(2.0) + twisted_part(around)),
  }
}

// This rises smoothly from 0 to 1 along the back of the ring.
fn twisted_part(around: F64) -> F64 {
  part = ((around - upright_length) / (length - 2.0 * upright_length)).clamp(0.0, 1.0)
  part * part * (3.0 - 2.0 * part)
}

// The eye looks level and the picture is shifted down, so that the panel in front stays square.
fn Place.on_screen(self, height: F64) -> Point {
  outward = height * @twist.sin()
  scale = eye_distance / (eye_distance + @depth - outward * @heading.cos())
  Point {
    x: (@x + outward * @heading.sin()) * scale,
    y: (eye_height - height * @twist.cos()) * scale - eye_height,
  }
}

fn Place.light(self) -> F64 {
  facing = @heading.cos() * @twist.cos()
  0.76 + 0.24 * facing * facing - 0.06 * @depth
}
