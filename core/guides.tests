import ../tests/helpers { guide_of }

test "a guide needs two different, finite points" {
  end = each(vec2(1.0, 1.0), vec2(F64.nan(), 0.0), vec2(0.0, F64.infinity()))
  expect Guide.new(each(Shape.all), vec2(1.0, 1.0), end) fails BadGuide {}
}

test "a line paints bands at right angles to itself" {
  guide = guide_of(:line)
  expect guide.position_at(vec2(125.0, each(-900.0, 100.0, 150.0))) == 0.25
  expect guide.position_at(vec2(0.0, 0.0)) == 0 and guide.position_at(vec2(999.0, 0.0)) == 1
  expect guide.point_at(0.25, 10.0) == vec2(125.0, 110.0)
}

test "a radial guide paints rings" {
  guide = guide_of(:radial)
  expect guide.position_at(each(vec2(50.0, 100.0), vec2(130.0, 60.0))) == 0.5
  expect guide.position_at(vec2(100.0, 100.0)) == 0 and guide.position_at(vec2(0.0, 0.0)) == 1
}

test "a conic guide sweeps clockwise" {
  guide = guide_of(:conic)
  expect guide.position_at(vec2(100.0, 105.0)) == 0.25
  expect guide.position_at(vec2(100.0, -900.0)) == 0.75
  expect distance(guide.point_at(0.25, 10.0), vec2(100.0, 210.0)) < 1e-9
}

test "a point that isn't finite has no position" {
  point = vec2(each(F64.nan(), F64.infinity()), 0.0)
  expect guide_of(each(Shape.all)).position_at(point) is none
}

test "locate undoes point_at" (shape: Shape, x: i8, y: i8, at: Position, across: u8) {
  guide = Guide.new(shape, vec2(0.5, 0.5), vec2(F64(x), F64(y)))
  spot = guide.locate(guide.point_at(at, F64(across))) else panic("the point is finite")
  expect guide.pixels_ahead(at, spot.along).abs() < 1e-9 and spot.across.is_near(F64(across), 1e-9)
}
