fn is_at(point: Point, x: F64, y: F64) -> Bool {
  point.x.is_near(x, 0.000001) and point.y.is_near(y, 0.000001)
}

test "the panel in front is square and upright, and each lap shows its other side" {
  position = each(-10..50)
  front = slices_at(F64(position)).filter(slice => slice.depth == 0.0)
  side: Role = if position.floor_mod(20) < 10 { :potter } else { :apprentice }
  expect front.size == slices_per_panel
  expect front.all(slice => slice.beat == position.floor_mod(10) and slice.side == side)
  expect is_at(front[0].quad.top_left, -0.5, -0.5)
  expect is_at(front[slices_per_panel - 1].quad.bottom_right, 0.5, 0.5)
}

test "the next panel is on the right, and across the seam it's the other person's" {
  slices = slices_at(9.0)
  expect slices[0].side == :apprentice and is_at(slices[0].quad.top_left, 0.5, -0.5)
  expect slices[8 * slices_per_panel].side == :potter
  expect slices[8 * slices_per_panel].quad.top_left.x < -0.5
}

test "the paper has no gaps, however far it has turned" (hundredths: u16) {
  slices = slices_at(F64(hundredths) / 100.0)
  for i, slice in slices {
    next = slices[(i + 1) % slices.size].quad
    for corner in [slice.quad.top_right, slice.quad.bottom_right] {
      expect is_at(next.top_left, corner.x, corner.y) or is_at(next.bottom_left, corner.x, corner.y)
    }
  }
}
