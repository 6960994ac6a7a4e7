// Decides whether poses fit a plane, by a slow search of every normal that shares nothing with the
// package's.
import hinges { Pose, Tolerance, Vector }
import ./helpers { x_axis, y_axis, z_axis }

// A plane that's out by less than this fraction of the tolerances may count as fitting.
const doubt = 1e-6

// The normals that point through a square on a cube's face. The square reaches `across` and `up`
// either way from its middle.
data Patch { middle: Vector, across: Vector, up: Vector }

// If this is false, then no plane fits.
pub fn has_plane(poses: [Pose], tolerance: Tolerance) -> Bool {
  // The most that each error can change for each radian that the normal moves.
  var reach = 0.0, spin = 0.0
  for pose in poses {
    reach = max(reach, (pose.at - poses[0].at).length())
    spin = max(spin, pose.turn.times(poses[0].turn.inverse()).to_rotation_vector().length())
  }

  var patches: List<Patch> = [
    Patch { middle: x_axis, across: y_axis, up: z_axis },
    Patch { middle: y_axis, across: z_axis, up: x_axis },
    Patch { middle: z_axis, across: x_axis, up: y_axis },
  ]

  while patches.pop() is some(patch) {
    (distance, angle) = worst_errors(patch.middle / patch.middle.length(), poses)
    if max(distance / tolerance.distance, angle / tolerance.angle) <= 1.0 + doubt { return true }

    size = (patch.across + patch.up).length()
    if distance - reach * size > tolerance.distance or angle - spin * size > tolerance.angle {
      continue
    }

    (across, up) = (patch.across / 2.0, patch.up / 2.0)
    for offset in [across + up, across - up, up - across, -across - up] {
      patches.push(Patch { middle: patch.middle + offset, across, up })
    }
  }

  false
}

// Returns the worst distance and the worst angle of the best plane that has this normal.
fn worst_errors(normal: Vector, poses: [Pose]) -> (F64, F64) {
  var height = 0.0, radius = 0.0
  in_body = poses.map(pose => pose.turn.inverse().rotate(normal))
  for i in 0..poses.size {
    for j in 0..i {
      height = max(height, (poses[i].at - poses[j].at).dot(normal).abs() / 2.0)

      // The smallest circle around some points is the one around two or three of them.
      for k in 0..=j {
        radius = max(radius, radius_around(in_body[i], in_body[j], in_body[k]))
      }
    }
  }

  (height, min(radius, 1.0).asin())
}

fn radius_around(a: Vector, b: Vector, c: Vector) -> F64 {
  (ab, bc, ca) = (b - a, c - b, a - c)
  is_acute = ab.dot(bc) < 0.0 and bc.dot(ca) < 0.0 and ca.dot(ab) < 0.0
  if is_acute {
    ab.length() * bc.length() * ca.length() / (2.0 * ab.cross(bc).length())
  } else {
    max(ab.length(), max(bc.length(), ca.length())) / 2.0
  }
}
