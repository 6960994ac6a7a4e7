// Times recordings that have no glitches, and no joint because the tolerance is a little tight. The
// call with strays may take ten times as long as the plain one.
import hinges { Kind, Pose, Rotation, Sample, StrayLimits, Vector }
import random
import ./long_recordings { tolerance }

const ahead = Vector { x: 1.0, y: 0.0, z: 0.0 }
const up = Vector { x: 0.0, y: 0.0, z: 1.0 }

pub fn normal_error(edit rng: random.Rng, deviation: F64) -> Vector {
  Vector { x: rng.normal(), y: rng.normal(), z: rng.normal() } * deviation
}

// The errors in each coordinate have a standard deviation of `noise` tolerances.
pub fn recording(kind: Kind, count: Int, noise: F64, seed: Int) -> List<Sample> {
  var rng = random.new(seed)
  List.filled_by(count, step => {
    done = F64(step) / F64(count)
    (turn, shift) = match kind {
      :fixed => (Vector.zero(), Vector.zero())
      :sliding => (Vector.zero(), ahead * (0.5 * done))
      :hinged => (up * (1.5 * done), Vector.zero())
      :screw => (up * (10.0 * done), up * (0.05 * done))
      :ball => (up * (2.0 * done) + ahead.cross(up) * (20.0 * done).sin(), Vector.zero())
    }

    rotation = Rotation.from_rotation_vector(turn)
    moving = Pose {
      turn: Rotation.from_rotation_vector(normal_error(edit rng, 0.002)).times(rotation),
      at: rotation.rotate(ahead * 0.5) + shift + normal_error(edit rng, noise * tolerance.distance),
    }

    Sample { base: Pose.identity(), moving }
  })
}

// The times are added up, since the plain call's vary widely from one recording to the next.
pub fn gives_up_in_time(name: Str, recordings: [List<Sample>], limits: StrayLimits) -> Bool {
  var time = 0s, slower = 0s
  for samples in recordings {
    start = Clock.monotonic()
    plain = hinges.identify(samples, tolerance)
    middle = Clock.monotonic()
    answer = hinges.identify_with_strays(samples, tolerance, limits)
    time += middle - start
    slower += Clock.monotonic() - middle
    if plain is not :no_joint(_) or answer.finding is not :no_joint(_) { return false }
  }

  Console.print("{name}: {time} without strays, and {slower} with them")
  slower <= time * 10
}

fn main() -> u8 {
  limits = StrayLimits { in_all: 6, in_a_row: 5 }
  drawers = List.filled_by(4, seed => recording(:sliding, 600, 0.5, seed))
  others = Kind.all.flat_map(kind => [0.5, 0.8].map(noise => recording(kind, 600, noise, 4)))
  long = Kind.all.map(kind => recording(kind, 5000, 0.5, 5))
  is_in_time = gives_up_in_time("drawers of 600 samples", drawers, limits)
    and gives_up_in_time("every kind in 600", others, StrayLimits { in_all: 1, in_a_row: 1 })
    and gives_up_in_time("every kind in 5,000", long, StrayLimits { ..limits, in_all: 50 })

  roomy =
    hinges.identify_with_strays(drawers[0], tolerance, StrayLimits { in_all: 200, in_a_row: 10 })
  if is_in_time and roomy.finding is :found(fit) and fit.joint.kind() == :sliding { 0 } else { 1 }
}
