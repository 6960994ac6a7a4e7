// Times recordings that have no glitches, and no joint because the tolerance is a little tight. The
// call with strays may take ten times as long as the plain one.
import hinges { Pose, Rotation, Sample, StrayLimits, Vector }
import random
import ./long_recordings { tolerance }

fn normal_error(edit rng: random.Rng, deviation: F64) -> Vector {
  Vector { x: rng.normal(), y: rng.normal(), z: rng.normal() } * deviation
}

fn drawer(count: Int, seed: Int) -> List<Sample> {
  var rng = random.new(seed)
  List.filled_by(count, step => {
    exact = Vector { x: 0.5 * F64(step) / F64(count), y: 0.0, z: 0.0 }
    turn = Rotation.from_rotation_vector(normal_error(edit rng, 0.002))
    Sample {
      base: Pose.identity(),
      moving: Pose { turn, at: exact + normal_error(edit rng, 0.0005) },
    }
  })
}

// The times are added up, since the plain call's vary widely from one recording to the next.
fn gives_up_in_time(name: Str, recordings: [List<Sample>], limits: StrayLimits) -> Bool {
  start = Clock.monotonic()
  plain = recordings.map(samples => hinges.identify(samples, tolerance))
  middle = Clock.monotonic()
  with_strays =
    recordings.map(samples => hinges.identify_with_strays(samples, tolerance, limits).finding)
  (time, slower) = (middle - start, Clock.monotonic() - middle)
  Console.print("{name}: {time} without strays, and {slower} with them")
  (plain + with_strays).all(finding => finding is :no_joint(_)) and slower <= time * 10
}

fn main() -> u8 {
  drawers = List.filled_by(4, seed => drawer(600, seed))
  if not gives_up_in_time("600 samples", drawers, StrayLimits { in_all: 6, in_a_row: 5 }) {
    return 1
  }

  roomy =
    hinges.identify_with_strays(drawers[0], tolerance, StrayLimits { in_all: 200, in_a_row: 10 })
  if roomy.finding is :found(fit) and fit.joint.kind() == :sliding { 0 } else { 1 }
}
