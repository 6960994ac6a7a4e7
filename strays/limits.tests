fn limits(in_all: Int, in_a_row: Int) -> StrayLimits { StrayLimits { in_all, in_a_row } }

expect checked_limits(limits(9, 50), 19) == limits(9, 9)
expect checked_limits(limits(0, 0), 1) == limits(0, 0)
expect checked_limits(limits(each(10, Int.max_value()), 0), 20) fails :half_or_more
expect checked_limits(limits(Int.min_value(), 0), 20) fails :negative_limit
expect checked_limits(limits(3, -1), 20) fails :negative_limit

test "strays have to be within both limits, at either end too" {
  is_kept = each("xx.x..", ".x.xx.", "x...xx").bytes.map(mark => mark == '.')
  expect are_within(is_kept, limits(3, 2))
  expect not are_within(is_kept, each(limits(2, 2), limits(3, 1)))
}

test "the excess is the fewest strays that have to be kept" (marks: u8, in_all: u8, in_a_row: u8) {
  limits = StrayLimits { in_all: Int(in_all % 8), in_a_row: Int(in_a_row % 4) }
  counts = List.filled_by(256, more => more).filter_map(more => {
    if are_within(as_marks(Int(marks) | more), limits) {
      some(8 - stray_count(as_marks(more)))
    } else {
      none
    }
  })

  expect some(excess(as_marks(Int(marks)), limits)) == counts.min()
}

fn as_marks(bits: Int) -> List<Bool> { List.filled_by(8, index => ((bits >> index) & 1) == 1) }
