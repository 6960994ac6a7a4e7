// Asks for straightened answers for 100,000 samples, with and without glitches.
import hinges { Finding, Kind, Pose, Rotation, Sample, StrayLimits, Vector }
import ./helpers { jittery_recording, time_limit, tolerance, up, with_glitches }

fn is_upright(finding: Finding) -> Bool {
  :found(fit) = finding else return false
  match fit.joint.geometry {
    :fixed | :ball(_) => false
    :sliding(direction) => direction == up
    :hinged(axis) | :screw(axis, _) => axis.direction == up
  }
}

// Whether both calls straighten the joint in time, with just the glitches as strays.
fn is_straightened(samples: [Sample]) -> Bool {
  (spoiled, glitches) = with_glitches(samples)
  limits = StrayLimits { in_all: 2 * glitches.size, in_a_row: 5 }
  start = Clock.monotonic()
  finding = hinges.identify(samples, tolerance, straightened: true)
  answer = hinges.identify_with_strays(spoiled, tolerance, limits, straightened: true)
  time = Clock.monotonic() - start
  Console.print("straightened by both calls in {time}")
  is_upright(finding)
    and is_upright(answer.finding)
    and answer.strays == glitches
    and time <= time_limit
}

// Whether a lid that's too far from upright for a straight hinge is given up on in time.
fn gives_up_on_leaning_lid() -> Bool {
  base = Pose {
    turn: Rotation.from_rotation_vector(Vector { x: 0.002, y: 0.0, z: 0.0 }),
    at: Vector.zero(),
  }

  (spoiled, glitches) =
    with_glitches(jittery_recording(:hinged, 0).map(sample => Sample { ..sample, base }))
  limits = StrayLimits { in_all: 2 * glitches.size, in_a_row: 5 }
  start = Clock.monotonic()
  answer = hinges.identify_with_strays(spoiled, tolerance, limits, straightened: true)
  time = Clock.monotonic() - start
  Console.print("a leaning lid: {answer.finding.name} in {time}")
  answer == hinges.identify_with_strays(spoiled, tolerance, limits) and time <= time_limit
}

fn main() -> u8 {
  for kind in [Kind.sliding, Kind.hinged, Kind.screw] {
    if not is_straightened(jittery_recording(kind, 0)) { return 1 }
  }

  if gives_up_on_leaning_lid() { 0 } else { 1 }
}
