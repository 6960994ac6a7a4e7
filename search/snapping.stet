// Keeps rounding from steering a search.
//
// When both bodies move together, their relative poses change in the last few bits. If several
// joints are equally good, as they often are for symmetric samples, those bits would choose among
// them. So a search sees the poses on a grid that's much coarser than rounding and much finer than
// the tolerances. The grid is decimal, which puts round numbers in the middle of their cells.
//
// Far from the origin, as in map coordinates, rounding is coarser than that grid. So a coordinate
// that only rounding could have moved off a round number is first put back on it.
import ../motion/geometry { Pose, real_part, tie_breaker, vector_part }
import ../motion/input { Tolerance }

// The furthest that a coordinate is put back, in tolerances. A search that aimed further from the
// poses could miss a joint that fits them.
const longest_reach = 1e-5

// `rounding` is how far rounding may have moved the poses' coordinates.
pub fn snapped(poses: [Pose], rounding: F64, tolerance: Tolerance) -> List<Pose> {
  reach = min(rounding, longest_reach * tolerance.distance)
  round_numbers_per_length = power_of_ten_near(100.0 / tolerance.distance)
  cells_per_length = power_of_ten_near(1e8 / tolerance.distance)
  cells_per_part = power_of_ten_near(1e9 / min(tolerance.angle, 1.0))
  poses.map(pose => {
    // A quaternion and its negative are the same rotation.
    lean = vector_part(pose.turn).dot(tie_breaker) + real_part(pose.turn)
    sign = if lean < 0.0 { -1.0 } else { 1.0 }
    var turn = pose.turn
    for edit part in turn.parts { part = snap(sign * part, cells_per_part) }
    Pose {
      turn: turn.normalize() else panic("its length is nearly 1"),
      at: pose.at.map(coordinate => {
        round = snap(coordinate, round_numbers_per_length)
        snap(if round.is_near(coordinate, reach) { round } else { coordinate }, cells_per_length)
      }),
    }
  })
}

fn power_of_ten_near(value: F64) -> F64 { 10.0.pow(value.log10().round()) }

// Adding zero turns -0 into 0.
fn snap(value: F64, cells_per_unit: F64) -> F64 {
  (value * cells_per_unit).round() / cells_per_unit + 0.0
}
