// Checks the rules on straightened answers for drawn joints, against the answers without asking.
import hinges { Finding, Kind, StrayLimits, Tolerance, identify, identify_with_strays }
import random
import ./explained { expect_explained }
import ./findings { fit_of }
import ./glitches { Recording, keep_to, with_glitches }
import ./helpers { carried_around, carried_far }
import ./sameness { expect_same_finding }
import ./scenes { Scene, leaning_scene, nearly_square, random_scene }
import ./straight_helpers { direction_of, is_along }

const kinds_with_directions = [Kind.sliding, Kind.hinged, Kind.screw]

// Returns whether the joint was straightened, and expects nothing else to have changed.
fn is_straightened(before: Finding, after: Finding) -> Bool {
  if after == before { return false }

  (one, other) = (fit_of(before).joint, fit_of(after).joint)
  expect before is :found(_) and after is :found(_) and one.kind() == other.kind()
  direction = direction_of(one) else panic("a joint with no direction has changed")
  nearest = direction.map(part => part.round() + 0.0)
  expect is_along(other, nearest) and nearest.length() == 1.0
  expect direction.dot(nearest).acos().to_degrees() <= 1.000001
  true
}

test "straightening changes no kind or verdict, and its joint explains every sample" {
  set_time_limit(120s)
  kind = each(kinds_with_directions)
  var rng = random.new(1), count = 0
  for _ in 0..200 {
    Scene { samples, tolerance, .. } = leaning_scene(kind, 2 + rng.below(12), edit rng)
    after = identify(samples, tolerance, straightened: true)
    if not is_straightened(identify(samples, tolerance), after) { continue }
    expect_explained(after, [], samples, tolerance)
    count += 1
  }

  // Straightening nothing would pass otherwise.
  expect count > 30
}

// A joint that's only just unflagged is left as it is if the straight one would be flagged. That's
// too rare to be among these.
test "a joint that's built square is straightened whenever it's found within a degree" {
  set_time_limit(120s)
  kind = each(kinds_with_directions)
  var rng = random.new(1)
  for _ in 0..200 {
    scene = nearly_square(random_scene(kind, 2 + rng.below(12), 0.9, edit rng), 0.0, edit rng)
    before = identify(scene.samples, scene.tolerance)
    :found(fit) = before else continue
    if fit.joint.kind() != kind { continue }
    direction = direction_of(fit.joint) else panic("the kind has a direction")
    after = identify(scene.samples, scene.tolerance, straightened: true)
    expect is_straightened(before, after)
      == (direction.dot(scene.direction).abs() > 1.0.to_radians().cos())
  }
}

// Half of the recordings have glitches. In the others, any strays are those of a lean.
fn leaning_recording(kind: Kind, edit rng: random.Rng) -> (Recording, Tolerance) {
  Scene { samples, tolerance, .. } = leaning_scene(kind, 7 + rng.below(10), edit rng)
  if rng.chance(0.5) {
    return (with_glitches(samples, tolerance, edit rng), tolerance)
  }

  limits = StrayLimits { in_all: rng.below(4), in_a_row: rng.below(3) }
  (Recording { samples, glitches: [], limits }, tolerance)
}

test "a straightened joint explains all but its strays, and can explain none of those" {
  set_time_limit(300s)
  kind = each(kinds_with_directions)
  var rng = random.new(1), count = 0
  for _ in 0..30 {
    (recording, tolerance) = leaning_recording(kind, edit rng)
    Recording { samples, limits, .. } = recording
    before = identify_with_strays(samples, tolerance, limits)
    after = identify_with_strays(samples, tolerance, limits, straightened: true)
    if not is_straightened(before.finding, after.finding) {
      expect after.strays == before.strays
      continue
    }

    expect keep_to(after.strays, limits)
    expect_explained(after.finding, after.strays, samples, tolerance)
    count += 1
  }

  expect count > 3
}

test "a straightened joint is the same wherever the pair is carried" {
  set_time_limit(120s)
  kind = each(kinds_with_directions)
  var rng = random.new(1)
  for _ in 0..60 {
    Scene { samples, tolerance, .. } = leaning_scene(kind, 2 + rng.below(12), edit rng)
    still = identify(samples, tolerance, straightened: true)
    expect_same_finding(
      still,
      identify(carried_around(samples, edit rng), tolerance, straightened: true),
      1e-7,
    )
    expect_same_finding(
      still,
      identify(carried_far(samples, edit rng), tolerance, straightened: true),
      1e-4,
    )
  }
}

test "a straightened joint's strays are the same wherever the pair is carried" {
  set_time_limit(300s)
  kind = each(kinds_with_directions)
  var rng = random.new(2)
  for _ in 0..15 {
    (recording, tolerance) = leaning_recording(kind, edit rng)
    Recording { samples, limits, .. } = recording
    still = identify_with_strays(samples, tolerance, limits, straightened: true)
    carried =
      identify_with_strays(carried_around(samples, edit rng), tolerance, limits, straightened: true)
    expect_same_finding(still.finding, carried.finding, 1e-7)
    expect still.finding is :no_joint(_) or still.strays == carried.strays
  }
}
