// Gives each kind of joint 100,000 jittery samples, and then the same with 1,000 glitches. The time
// limit is far above what that takes, so that it only catches time that grows faster than the
// samples do.
import hinges { Kind, Pose, Rotation, Sample, StrayLimits, Tolerance, Vector }
import random

const count = 100_000
pub const time_limit = 60s
pub const tolerance = Tolerance { distance: 0.001, angle: 0.01 }

fn within_cube(edit rng: random.Rng, side: F64) -> Vector {
  Vector { x: rng.float() - 0.5, y: rng.float() - 0.5, z: rng.float() - 0.5 } * side
}

// The body rests until sample `start`.
pub fn recording(kind: Kind, start: Int) -> List<Sample> {
  var rng = random.new(1)
  home = Pose { turn: Rotation.identity(), at: Vector { x: 0.5, y: 0.0, z: 0.2 } }
  List.filled_by(count, step => {
    along = Vector { x: 0.0, y: 0.0, z: (0.001 * F64(max(step - start, 0))).sin() }
    (turn, shift) = match kind {
      :fixed => (Vector.zero(), Vector.zero())
      :sliding => (Vector.zero(), along)
      :hinged => (along, Vector.zero())
      :screw => (along * 20.0, along * 0.1)
      :ball => (along + Vector { x: (0.0007 * F64(step)).sin(), y: 0.0, z: 0.0 }, Vector.zero())
    }

    exact = Pose { turn: Rotation.from_rotation_vector(turn), at: shift }.times(home)
    jitter = Pose {
      turn: Rotation.from_rotation_vector(within_cube(edit rng, tolerance.angle)),
      at: within_cube(edit rng, tolerance.distance),
    }

    Sample { base: Pose.identity(), moving: exact.times(jitter) }
  })
}

// Spoils one sample in a hundred, in pairs. Half of the pairs are far off, and turned at random.
pub fn with_glitches(take samples: List<Sample>) -> (List<Sample>, List<Int>) {
  var rng = random.new(2), spoiled = samples
  glitches = List.filled_by(count / 100, rank => 200 * (rank / 2) + rank % 2)
  for rank, index in glitches {
    edit pose = spoiled[index].moving
    pose.at += Vector { x: 0.3, y: 0.0, z: 0.0 } + within_cube(edit rng, 0.1)
    if rank % 4 >= 2 {
      pose.turn = Rotation.from_rotation_vector(within_cube(edit rng, 6.0))
      pose.at += within_cube(edit rng, 1e4)
    }
  }

  (spoiled, glitches)
}

fn main() -> u8 {
  // The last is a lid that's mostly shut, which a fixed joint nearly explains.
  for (kind, rest) in Kind.all.map(kind => (kind, 0)) + [(Kind.hinged, count - 2000)] {
    samples = recording(kind, rest)
    start = Clock.monotonic()
    finding = hinges.identify(samples, tolerance)
    time = Clock.monotonic() - start
    Console.print("{kind}: {finding.name} in {time}")
    :found(fit) = finding else return 1
    if fit.joint.kind() != kind or fit.placements.size != count or time > time_limit { return 1 }

    (spoiled, glitches) = with_glitches(samples)
    restart = Clock.monotonic()
    limits = StrayLimits { in_all: 2 * glitches.size, in_a_row: 5 }
    answer = hinges.identify_with_strays(spoiled, tolerance, limits)
    slower = Clock.monotonic() - restart
    Console.print("{kind}: {answer.finding.name} with {answer.strays.size} strays in {slower}")
    :found(spoiled_fit) = answer.finding else return 1
    if spoiled_fit.joint.kind() != kind or answer.strays != glitches { return 1 }

    // A lid has to take at most ten times as long as it does without the glitches.
    if slower > if kind == :hinged { time * 10 } else { time_limit } { return 1 }
  }

  0
}
