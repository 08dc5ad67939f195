import ../tests/helpers { Sketch, ids, mix, points, ramp_of }

test "a ramp needs two stops" {
  expect ramp_of([]) fails TooFewStops { count: 0 }
  expect ramp_of([(0.5, 1.0)]) fails TooFewStops { count: 1 }
}

test "stops are sorted, and stacked ones keep their order" {
  ramp = ramp_of([(1, 4.0), (0.5, 3.0), (0, 1.0), (0.5, 2.0)])
  expect points(ramp) == [(0, 1.0), (0.5, 3.0), (0.5, 2.0), (1, 4.0)]
}

test "a ramp blends between its stops, and is flat beyond them" {
  ramp = ramp_of([(0.25, 10.0), (0.75, 20.0)])
  expect ramp.samples(5) == [10.0, 10.0, 15.0, 20.0, 20.0]
  expect ramp.samples(1) == [15.0] and ramp.samples(0) == []
}

test "a midpoint moves the halfway value" {
  stops: List<Stop<F64>> = [
    Stop { position: 0, value: 0.0, midpoint: 0.2 },
    Stop { position: 0.5, value: 8.0 },
  ]
  expect Ramp<F64>.new(stops, mix).sample(0.1) == 4.0
}

test "a stack is a hard edge from its first value to its last" {
  ramp = ramp_of([(0, 1.0), (0.5, 1.0), (0.5, 99.0), (0.5, 2.0), (1, 2.0)])
  expect ramp.sample(0.499999999) == 1.0 and ramp.sample(0.5) == 2.0
}

fn describe_blend(a: Text, b: Text, weight: F64) -> Text { "{a} to {b} at {weight}" }

test "any value can be blended, and a stop's own value never is" {
  stops: List<Stop<Text>> = [
    Stop { position: 0, value: "ice" },
    Stop { position: 1, value: "fire" },
  ]
  expect Ramp<Text>.new(stops, describe_blend).samples(3) == ["ice", "ice to fire at 0.5", "fire"]
}

test "a new stop takes the value that was there" {
  var ramp = ramp_of([(0.2, 0.0), (0.6, 8.0), (0.6, 20.0), (0.8, 30.0)])
  ramp.add(each(0, 0.3, 0.6, 0.9))
  expect ramp.markers.size == 5
  added = ramp.markers.first_where(marker => marker.id == 4) else panic("it has the next id")
  expected: List<(Position, F64)> = [(0, 0.0), (0.3, 2.0), (0.6, 20.0), (0.9, 30.0)]
  expect expected.has((added.stop.position, added.stop.value))
}

test "adding a stop doesn't change the picture" (sketch: Sketch, at: Position) {
  before = sketch.ramp()
  var after = sketch.ramp()
  after.add(at)
  expect after.sample(at) == before.sample(at)

  expected = before.samples(101)
  for index, value in after.samples(101) {
    expect value.is_near(expected[index], 1e-7 * F64(before.markers.size))
  }
}

test "stops are only removed if two remain" {
  var ramp = ramp_of([(0, 1.0), (0.5, 2.0), (1, 3.0)])
  expect ramp.remove(ids([0, 2])) fails TooFewStops { count: 1 }
  ramp.remove(ids([0, 77]))
  expect points(ramp) == [(0.5, 2.0), (1, 3.0)]
  expect ramp.add(0) == 3
}

test "values and midpoints can be set" {
  var ramp = ramp_of([(0, 1.0), (0.5, 2.0), (1, 3.0)])
  ramp.set_value(ids([1, 2]), 9.0)
  ramp.set_midpoint(ids([0]), 0.2)
  expect points(ramp) == [(0, 1.0), (0.5, 9.0), (1, 9.0)] and ramp.sample(0.1) == 5.0
}

test "reversing turns a hard edge around" {
  var ramp = ramp_of([(0.1, 1.0), (0.3, 2.0), (0.3, 3.0), (0.3, 4.0), (1, 5.0)])
  ramp.reverse()
  expect points(ramp) == [(0, 5.0), (0.7, 4.0), (0.7, 3.0), (0.7, 2.0), (0.9, 1.0)]
}

test "a reversed ramp is a mirror image, midpoints and all" (sketch: Sketch, at: Position) {
  before = sketch.ramp()
  var after = sketch.ramp()
  after.reverse()

  // Right on a hard edge, each of them takes the value to its own right.
  if before.markers.count(marker => marker.stop.position == at) < 2 {
    expect after.sample(1 - at).is_near(before.sample(at), 1e-9)
  }
}

test "a group is reversed where it stands, with the stops inside it" {
  var ramp = ramp_of([(0, 1.0), (0.2, 2.0), (0.3, 3.0), (0.6, 4.0), (0.6, 5.0)])
  ramp.reverse_group(ids([1, 3]))
  expect points(ramp) == [(0, 1.0), (0.2, 4.0), (0.5, 3.0), (0.6, 2.0), (0.6, 5.0)]
}

test "a reversed group has its stops in the opposite order, however many" (sketch: Sketch) {
  group = sketch.selection()
  var ramp = sketch.ramp()
  ramp.reverse_group(group)
  expect order_of(ramp, group) == order_of(sketch.ramp(), group).reversed()
}

test "reversing twice gives the original stops" (sketch: Sketch) {
  var ramp = sketch.ramp()
  for _ in 0..2 { ramp.reverse() }
  expect ramp.markers == sketch.ramp().markers
  for _ in 0..2 { ramp.reverse_group(sketch.selection()) }
  expect ramp.markers == sketch.ramp().markers
}

test "a stop crosses others, and stacks on the side that it came from" {
  var ramp = ramp_of([(0, 1.0), (0.5, 2.0), (1, 3.0)])
  ramp.move(ids([0]), 0.5)
  expect points(ramp) == [(0.5, 1.0), (0.5, 2.0), (1, 3.0)]
  ramp.move(ids([0]), 0.25)
  expect points(ramp) == [(0.5, 2.0), (0.75, 1.0), (1, 3.0)]
  ramp.move(ids([0]), -0.25)
  expect points(ramp) == [(0.5, 2.0), (0.5, 1.0), (1, 3.0)]
}

test "a group keeps its spacing at the end of the bar" {
  var ramp = ramp_of([(0.2, 1.0), (0.5, 2.0), (0.7, 3.0)])
  expect ramp.move(ids([0, 2]), 5) == 0.3
  expect points(ramp) == [(0.5, 1.0), (0.5, 2.0), (1, 3.0)]
  expect ramp.move(ids([0, 2]), -5) == -0.5
}

test "a group stretches from either end, past stops that stay" {
  var ramp = ramp_of([(0.2, 1.0), (0.3, 2.0), (0.6, 3.0), (0.7, 4.0)])
  ramp.stretch(ids([0, 1, 2]), :last, 1)
  expect points(ramp) == [(0.2, 1.0), (0.4, 2.0), (0.7, 4.0), (1, 3.0)]
  ramp.stretch(ids([0, 1, 2]), :first, 0.6)
  expect points(ramp) == [(0.6, 1.0), (0.7, 2.0), (0.7, 4.0), (1, 3.0)]
}

test "a group that's squeezed too far becomes a stack" {
  var ramp = ramp_of([(0.2, 1.0), (0.3, 2.0), (0.6, 3.0)])
  ramp.stretch(ids([0, 1, 2]), :last, 0)
  expect points(ramp) == [(0.2, 1.0), (0.2, 2.0), (0.2, 3.0)]
  ramp.stretch(ids([0, 1, 2]), :last, 1)
  expect points(ramp) == [(0.2, 1.0), (0.2, 2.0), (0.2, 3.0)]
}

fn order_of(ramp: Ramp<F64>, group: Set<StopId>) -> List<StopId> {
  ramp.markers.map(marker => marker.id).filter(id => group.has(id))
}

test "a group stays in its own order" (
  sketch: Sketch,
  offset: Offset,
  end: GroupEnd,
  to: Position,
) {
  group = sketch.selection()
  var ramp = sketch.ramp()
  ramp.move(group, offset)
  ramp.stretch(group, end, to)
  expect order_of(ramp, group) == order_of(sketch.ramp(), group)
}
