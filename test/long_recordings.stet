// Gives each kind of joint 100,000 jittery samples. The time limit is far above what that takes, so
// that it only catches time that grows faster than the samples do.
import hinges { Kind, Pose, Rotation, Sample, Tolerance, Vector }
import random

const count = 100_000
const time_limit = 60s
const tolerance = Tolerance { distance: 0.001, angle: 0.01 }

fn within_cube(edit rng: random.Rng, side: F64) -> Vector {
  Vector { x: rng.float() - 0.5, y: rng.float() - 0.5, z: rng.float() - 0.5 } * side
}

fn recording(kind: Kind) -> List<Sample> {
  var rng = random.new(1)
  home = Pose { turn: Rotation.identity(), at: Vector { x: 0.5, y: 0.0, z: 0.2 } }
  List.filled_by(count, step => {
    along = Vector { x: 0.0, y: 0.0, z: (0.001 * F64(step)).sin() }
    (turn, shift) = match kind {
      :fixed => (Vector.zero(), Vector.zero())
      :sliding => (Vector.zero(), along)
      :hinged => (along, Vector.zero())
      :screw => (along * 20.0, along * 0.1)
      :ball => (along + Vector { x: (0.0007 * F64(step)).sin(), y: 0.0, z: 0.0 }, Vector.zero())
    }

    exact = Pose { turn: Rotation.from_rotation_vector(turn), at: shift }.times(home)
    jitter = Pose {
      turn: Rotation.from_rotation_vector(within_cube(edit rng, tolerance.angle)),
      at: within_cube(edit rng, tolerance.distance),
    }

    Sample { base: Pose.identity(), moving: exact.times(jitter) }
  })
}

fn main() -> u8 {
  for kind in Kind.all {
    samples = recording(kind)
    start = Clock.monotonic()
    finding = hinges.identify(samples, tolerance)
    time = Clock.monotonic() - start
    Console.print("{kind}: {finding.name} in {time}")
    :found(fit) = finding else return 1
    if fit.joint.kind() != kind or fit.placements.size != count or time > time_limit { return 1 }
  }

  0
}
