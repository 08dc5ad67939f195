import ./positions { nearest_position }

expect nearest_line(0.6325, 10) == 0.6 and nearest_line(0.65, 10) == 0.7
expect nearest_line(0.499999999, 1) == 0 and nearest_line(0.5, 1) == 1
expect nearest_line(0.499999999, 3) == 0.333333333 and nearest_line(0.5, 3) == 0.666666667

test "in every grid, each line takes the positions from halfway below it to just short of halfway above" {
  for divisions in 1..=1000 {
    var low: Position = 0
    for index in 1..=divisions {
      high = nearest_position(F64(index) / F64(divisions)) else panic("it's a number")
      halfway = (low + high).div(2, :ceiling)
      expect nearest_line(low, divisions) == low and nearest_line(high, divisions) == high
      expect nearest_line(halfway - 0.000000001, divisions) == low
      expect nearest_line(halfway, divisions) == high
      low = high
    }
  }
}
