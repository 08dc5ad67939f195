import ./helpers { mix, points, ramp_of }

test "a ramp needs two stops" {
  expect ramp_of([]) fails TooFewStops { count: 0 }
  expect ramp_of([(0.5, 1.0)]) fails TooFewStops { count: 1 }
}

test "stops are sorted, and stacked ones keep their order" {
  ramp = ramp_of([(1, 4.0), (0.5, 3.0), (0, 1.0), (0.5, 2.0)])
  expect points(ramp) == [(0, 1.0), (0.5, 3.0), (0.5, 2.0), (1, 4.0)]
}

test "a ramp blends between its stops, and is flat beyond them" {
  ramp = ramp_of([(0.25, 10.0), (0.75, 20.0)])
  expect ramp.samples(5) == [10.0, 10.0, 15.0, 20.0, 20.0]
  expect ramp.samples(1) == [15.0] and ramp.samples(0) == []
}

test "a midpoint moves the halfway value" {
  stops: List<Stop<F64>> = [
    Stop { position: 0, value: 0.0, midpoint: 0.2 },
    Stop { position: 0.5, value: 8.0 },
  ]
  expect Ramp<F64>.new(stops, mix).sample(0.1) == 4.0
}

test "a stack is a hard edge from its first value to its last" {
  ramp = ramp_of([(0, 1.0), (0.5, 1.0), (0.5, 99.0), (0.5, 2.0), (1, 2.0)])
  expect ramp.sample(0.499999999) == 1.0 and ramp.sample(0.5) == 2.0
}

fn describe_blend(a: Text, b: Text, weight: F64) -> Text { "{a} to {b} at {weight}" }

test "any value can be blended, and a stop's own value never is" {
  stops: List<Stop<Text>> = [
    Stop { position: 0, value: "ice" },
    Stop { position: 1, value: "fire" },
  ]
  expect Ramp<Text>.new(stops, describe_blend).samples(3) == ["ice", "ice to fire at 0.5", "fire"]
}
