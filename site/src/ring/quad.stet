// Four-sided shapes on the screen, and the perspective that fits a square picture to one.

pub data Point { x: F64, y: F64 }
pub Point is vector

// The corners are named for the corners of the picture that go there. On the screen, y points down.
pub data Quad { top_left: Point, top_right: Point, bottom_right: Point, bottom_left: Point }

fn cross(a: Point, b: Point) -> F64 { a.x * b.y - a.y * b.x }

// A quad whose corners go counterclockwise is a picture that's facing away.
pub fn Quad.faces_us(self) -> Bool {
  cross(@bottom_right - @top_left, @bottom_left - @top_right) > 0.0
}

pub fn Quad.turned_over(self) -> Quad {
  Quad {
    top_left: @bottom_left,
    top_right: @bottom_right,
    bottom_right: @top_right,
    bottom_left: @top_left,
  }
}

// This takes (x, y) to `origin + (across * x + down * y) / (1 + recede.x * x + recede.y * y)`.
pub data Warp { origin: Point, across: Point, down: Point, recede: Point }

// The warp that takes the unit square to this quad. It's none where the paper is seen so nearly
// edge on that its sides cross, or that the picture would be smeared.
pub fn Quad.warp(self) -> Warp? {
  right_side = @top_right - @bottom_right
  bottom_side = @bottom_left - @bottom_right
  skew = @top_left - @top_right + @bottom_right - @bottom_left
  recede = Point { x: cross(skew, bottom_side), y: cross(right_side, skew) }
    / cross(right_side, bottom_side)
  if not [recede.x, recede.y, recede.x + recede.y].all(amount => -0.75 < amount < 3.0) {
    return none
  }

  Warp {
    origin: @top_left,
    across: (@top_right - @top_left) * (1.0 + recede.x),
    down: (@bottom_left - @top_left) * (1.0 + recede.y),
    recede,
  }
}
