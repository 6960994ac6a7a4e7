import ../tests/helpers { shifted, usual, x_axis }

fn snapped_x(x: F64, rounding: F64) -> F64 {
  snapped([shifted(x_axis * x)], rounding, usual)[0].at.x
}

test "a coordinate is put back on a round number only if rounding could have moved it off" {
  expect snapped_x(0.25 + each(1e-9, -1e-9), 2e-9) == 0.25
  expect snapped_x(0.250000003, 2e-9) == 0.250000003
  expect snapped_x(0.250000001, 0.0) == 0.250000001
}

test "no rounding moves a coordinate by more than a hundred-thousandth of the tolerance" {
  expect snapped_x(0.250000009, 1e-5) == 0.25
  expect snapped_x(0.250000011, 1e-5) == 0.250000011
}
