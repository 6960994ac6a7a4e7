// Helps with rotations that are too coarse to lead a search, or that weren't measured at all. The
// places then have to show the joint, and the rotations only have to be kept within their
// tolerance.
import math { pi, tau }
import ../motion/geometry { Pose, Rotation, real_part, tie_breaker, unit_axes, vector }
import ../motion/input { Tolerance, allowance }
import ./ball { Ball }
import ./linear { round_center }
import ./solver { Estimate, explains, refine, refine_stiffly }
import ./track { Track }

// Finer rotations than this show a joint's axis and its whole turns well enough.
const coarse_angle = 0.5

// How many steps of the grid of rotations make half a turn. Every rotation is then within 0.23
// radians of one of them.
const grid_steps = 12
const grid_step = pi / F64(grid_steps)

pub fn is_coarse(tolerance: Tolerance) -> Bool { tolerance.angle >= coarse_angle }

// Fits a guess to the places alone, and turns the body to suit the rotations. Returns none unless
// that leads to a track that's within both tolerances.
pub fn fit_by_places(
  guess: Estimate<Track>,
  poses: [Pose],
  tolerance: Tolerance,
) -> Estimate<Track>? {
  // No rotation comes anywhere near this tolerance.
  loose = Tolerance { ..tolerance, angle: tau }
  placed = refine(guess, poses, loose)
  if not explains(placed, poses, loose) { return none }
  if explains(placed, poses, tolerance) { return placed }

  Estimate { model, coordinates } = placed
  starts = List.filled_by(poses.size, index => {
    Rotation.from_rotation_vector(model.rate.turn * -coordinates[index].x).times(poses[index].turn)
  })

  // Each of those is the start's rotation as one sample has it.
  turn = best_on_grid(starts, (rotation, start) => real_part(rotation.times(start.inverse())).abs())
  turned = Track(model.kind, Pose { ..model.start, turn }, model.rate, tolerance)
  refine_stiffly(Estimate { model: turned, coordinates }, poses, tolerance)
}

// Returns a ball on the sphere that the places are nearest to, with its pivot turned to suit the
// rotations.
pub fn ball_by_places(poses: [Pose], tolerance: Tolerance) -> Ball {
  center = round_center(poses.map(pose => pose.at), unit_axes, tolerance.distance)
  pivots = poses.map(pose => pose.turn.inverse().rotate(center - pose.at))
  arm = pivots.sum(pivot => pivot.length()) / F64(poses.size)
  ways = pivots.map(pivot => pivot.normalize() else tie_breaker)
  turn = best_on_grid(ways, (rotation, way) => rotation.rotate(tie_breaker).dot(way))
  Ball(center, turn.rotate(tie_breaker) * arm, tolerance)
}

// Returns about the rotation that's nearest to the furthest of the items. `cosine` is the greater,
// the nearer it is to one.
//
// Errors of over a quarter turn can surround the truth so that their mean is nowhere near it, and
// no way downhill leads there. So this tries a grid of all rotations.
fn best_on_grid<T>(items: [T], cosine: fn(Rotation, T) -> F64) -> Rotation {
  var best = Rotation.identity(), to_beat = -F64.infinity()
  for x in -grid_steps..=grid_steps {
    for y in -grid_steps..=grid_steps {
      for z in -grid_steps..=grid_steps {
        turn = vector(F64(x), F64(y), F64(z)) * grid_step
        if turn.length() > pi + grid_step * 0.9 { continue }
        rotation = Rotation.from_rotation_vector(turn)
        if items.any(item => cosine(rotation, item) <= to_beat) { continue }
        best = rotation

        // Among rotations that tie, the order chooses and rounding doesn't.
        least = items.map(item => cosine(rotation, item)).min() else panic("there is an item")
        to_beat = least + (allowance - 1.0)
      }
    }
  }

  best
}
