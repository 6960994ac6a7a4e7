import random
import ../tests/flatness { has_plane }
import ../tests/helpers {
  origin, random_direction, shifted, turned, usual, x_axis, xyz, y_axis, z_axis,
}
import ../tests/scenes { random_puck }

fn agrees_with_slow_search(seed: Int, noise: F64) -> Bool {
  var rng = random.new(seed)
  (samples, tolerance) = random_puck(3 + rng.below(12), noise, edit rng)
  poses = samples.map(sample => sample.moving)
  fits_plane(poses, tolerance) == has_plane(poses, tolerance)
}

test "a plane is found just if the slow search finds one" {
  set_time_limit(120s)
  noise = each(0.0, 0.5, 0.99, 1.1, 1.5)
  for seed in 0..100 { expect agrees_with_slow_search(seed, noise) }
}

test "a plane is found in a long recording" (seed: u32) {
  var rng = random.new(seed)
  (samples, tolerance) = random_puck(300, 0.99, edit rng)
  expect fits_plane(samples.map(sample => sample.moving), tolerance)
}

// The odd pose is in the middle of the table, and isn't among the first that are tried.
fn table_with(odd: Pose) -> List<Pose> {
  List.filled_by(40, step => turned(origin, z_axis, F64(step)).times(shifted(x_axis))) + [odd]
}

test "one pose may be up to exactly two tolerances off a table" {
  expect fits_plane(table_with(shifted(z_axis * each(0.0019, 0.002))), usual)
  expect not fits_plane(table_with(shifted(z_axis * 0.002001)), usual)
}

test "one pose may tilt up to exactly two tolerances from the others" {
  corners = [x_axis, y_axis, -x_axis, -y_axis].map(shifted)
  expect fits_plane(corners + [turned(origin, x_axis, each(0.019, 0.02))], usual)
  expect not fits_plane(corners + [turned(origin, x_axis, 0.02001)], usual)
}

test "a table fits when its heights are rounded to the tolerance" {
  set_time_limit(120s)
  var rng = random.new(1)
  for _ in 0..600 {
    spin = F64(rng.below(2))
    poses = List.filled_by(4 + rng.below(12), _ => {
      place = xyz(F64(rng.between(-3, 3)), F64(rng.between(-3, 3)), 0.001 * F64(rng.between(-1, 1)))
      shifted(place)
        .times(turned(origin, random_direction(edit rng), 0.005))
        .times(turned(origin, z_axis, spin * rng.normal()))
    })

    expect fits_plane(poses, usual)
  }
}

expect not fits_plane(table_with(turned(origin, x_axis, 180.0.to_radians())), usual)
