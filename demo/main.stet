// Tracks the lid of a box that's being carried about, and works out how the lid is attached.
import hinges { Fit, Pose, Position, Rotation, Sample, Tolerance, Vector }

// A millimeter, and half a degree.
const tolerance = Tolerance { distance: 0.001, angle: 0.5.to_radians() }

// Stands in for a tracker. The hinge runs along x, at the top of the back of the box, and the
// lid's marker is 20 cm in front of it.
fn track_lid(degrees: [F64]) -> List<Sample> {
  List.filled_by(degrees.size, step => {
    time = F64(step)
    box = Pose {
      turn: Rotation.from_rotation_vector(Vector { x: 0.0, y: 0.0, z: 0.3 * time }),
      at: Vector { x: 0.5 * time, y: 2.0, z: 1.0 },
    }

    hinge = Pose {
      turn: Rotation.from_rotation_vector(Vector {
        x: -degrees[step].to_radians(),
        y: 0.0,
        z: 0.0,
      }),
      at: Vector { x: 0.0, y: 0.15, z: 0.1 },
    }

    jitter = 0.0002 * (5.0 * time).sin()
    marker = Pose { turn: Rotation.identity(), at: Vector { x: jitter, y: -0.2, z: 0.0 } }
    Sample { base: box, moving: box.times(hinge).times(marker) }
  })
}

fn rounded(vector: Vector) -> Text {
  parts = [vector.x, vector.y, vector.z].map(part => (part.round_to(2) + 0.0).to_fixed(2))
  "({parts.join(", ")})"
}

fn describe(position: Position) -> Text {
  match position {
    :still => "still"
    :distance(distance) => "{distance.to_fixed(3)} m"
    :angle(angle) => "{angle.to_degrees().to_fixed(1)} degrees"
    :rotation(rotation) => "turned by {rounded(rotation.to_rotation_vector())}"
  }
}

fn print_fit(fit: Fit) {
  Console.print(match fit.joint.geometry {
    :fixed => "fixed"
    :sliding(direction) => "sliding along {rounded(direction)}"
    :hinged(axis) => "hinged at {rounded(axis.point)} about {rounded(axis.direction)}"
    :screw(axis, pitch) =>
      "a screw at {rounded(axis.point)} along {rounded(axis.direction)}, {pitch} m a radian"
    :ball(center) => "a ball at {rounded(center)}"
  })

  for placement in fit.placements {
    millimeters = (placement.residual.distance * 1000.0).to_fixed(2)
    Console.print("  {describe(placement.position)}, off by {millimeters} mm")
  }
}

fn report(samples: [Sample]) {
  match hinges.identify(samples, tolerance) {
    :found(fit) => print_fit(fit)
    :too_slight(fit) => Console.print("perhaps {fit.joint.kind()}, but it needs to move further")
    :no_joint(_) => Console.print("no joint explains this")
  }
}

fn main() {
  opening = track_lid([0.0, 25.0, 60.0, 95.0, 40.0])
  report(opening)
  if hinges.to_screws(opening, tolerance)[3] is :clear(screw) {
    degrees = screw.turn.to_degrees().to_fixed(1)
    Console.print(
      "wide open, it has turned {degrees} degrees about {rounded(screw.axis.direction)}"
    )
  }

  report(track_lid([0.0, 1.0, 2.0]))
}
