fn lands_on(warp: Warp, x: F64, y: F64, corner: Point) -> Bool {
  point =
    warp.origin + (warp.across * x + warp.down * y) / (1.0 + warp.recede.x * x + warp.recede.y * y)
  point.x.is_near(corner.x, 0.000001) and point.y.is_near(corner.y, 0.000001)
}

const crooked = Quad {
  top_left: Point { x: 1.0, y: 1.0 },
  top_right: Point { x: 5.0, y: 2.0 },
  bottom_right: Point { x: 6.0, y: 5.0 },
  bottom_left: Point { x: 0.5, y: 7.0 },
}

test "a warp puts each corner of the picture on the quad's" {
  warp = crooked.warp() else panic("a convex quad has a warp")
  expect lands_on(warp, 0.0, 0.0, crooked.top_left) and lands_on(warp, 1.0, 0.0, crooked.top_right)
  expect lands_on(warp, 1.0, 1.0, crooked.bottom_right)
    and lands_on(warp, 0.0, 1.0, crooked.bottom_left)
}

test "a quad that's turned over faces away" {
  expect crooked.faces_us() and not crooked.turned_over().faces_us()
}

test "a bow tie has no warp, and nor has a point" {
  expect Quad { ..crooked, top_right: crooked.bottom_right, bottom_right: crooked.top_right }.warp()
    is none
  dot = crooked.top_left
  expect Quad { top_left: dot, top_right: dot, bottom_right: dot, bottom_left: dot }.warp() is none
}
