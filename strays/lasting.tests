import ./limits { are_within }

expect lasting_range([0.0, 1.0, 9.0, 3.0, 4.0], 0) == 9.0
expect lasting_range([0.0, 1.0, 9.0, 3.0, 4.0], 1) == 2.0
expect lasting_range([0.0, 1.0, 2.0, 3.0], 2) == -1.0

test "the range is that of a plain look at every stretch" (first: i8, rest: List<i8>, pick: u8) {
  values = [F64(first)] + rest.map(value => F64(value))
  burst = Int(pick) % values.size
  var top = -1000.0, bottom = 1000.0
  for start in 0..values.size - burst {
    stretch = values[start..start + burst + 1].sorted()
    top = max(top, stretch[0])
    bottom = min(bottom, stretch[burst])
  }

  expect lasting_range(values, burst) == top - bottom
}

test "the least bound is the first that keeps to the limits" (first: u8, rest: List<u8>, pick: u8) {
  values = [F64(first)] + rest.map(value => F64(value))
  in_all = Int(pick) % values.size
  limits = StrayLimits { in_all, in_a_row: min(in_all, each(0, 1, 3)) }
  bound = least_bound(values, limits)
  expect are_within(values.map(value => value <= bound), limits)
  expect not are_within(values.map(value => value < bound), limits)
}

// The angles are a clock's hours, and an arc is too slight if it's up to `span` hours wide.
test "a slight arc is found just if a plain look at every arc finds one" (
  first: i8,
  rest: List<i8>,
  pick: u8,
) {
  hours = [Int(first)] + rest.map(hour => Int(hour))
  in_all = Int(pick) % hours.size
  limits = StrayLimits { in_all, in_a_row: min(in_all, each(0, 1, 3)) }
  span = each(0, 2, 5)
  has_arc = List.filled_by(12, start => start).any(start => {
    are_within(hours.map(hour => (hour - start).floor_mod(12) <= span), limits)
  })

  angles = hours.map(hour => F64(hour) * tau / 12.0)
  expect keeps_to_slight_arc(angles, limits, width => width > (F64(span) + 0.5) * tau / 12.0)
    == has_arc
}
