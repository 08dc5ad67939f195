test "the blend runs from 0 to 1, and is half and half at the midpoint" {
  segment = Segment { start: 0.2, end: 0.6, midpoint: 0.25 }
  expect segment.weight(0.2) == 0.0 and segment.weight(0.3) == 0.5 and segment.weight(0.6) == 1.0
}

test "the blend follows Schlick's bias curve" (segment: Segment, anywhere: Position) {
  at = anywhere.clamp(segment.start, segment.end)
  done = F64(at - segment.start)
  left = F64(segment.end - at)
  odds = F64(segment.midpoint) / F64(1 - segment.midpoint)
  expect segment.weight(at).is_near(done / (done + odds * left), 1e-12)
}

test "the blend never turns back" (midpoint: Midpoint, a: Position, b: Position) {
  segment = Segment { start: 0, end: 1, midpoint }
  expect 0.0 <= segment.weight(min(a, b)) <= segment.weight(max(a, b)) + 1e-15
  expect segment.weight(max(a, b)) <= 1.0
}

test "any segment can be split anywhere" (segment: Segment, at: Position) {
  (left, right) = segment.split(at.clamp(segment.start, segment.end))
  tilt = (segment.midpoint - 0.5).abs()
  expect (left - 0.5).abs() <= tilt and (right - 0.5).abs() <= tilt
}
