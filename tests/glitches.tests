// Spoils the samples of a known joint with glitches.
import hinges { Sample, StrayLimits, Tolerance }
import random
import ./helpers { random_direction, random_pose, shifted }

// `glitches` has their indexes, and `limits` has room for them.
pub data Recording { samples: List<Sample>, glitches: List<Int>, limits: StrayLimits }

// Puts far glitches among the true samples, alone or in bursts, until they're up to a fifth of the
// whole. In half of the recordings, the limits leave no room for any other stray.
pub fn with_glitches(truth: [Sample], tolerance: Tolerance, edit rng: random.Rng) -> Recording {
  count = 1 + rng.below(truth.size / 4)
  longest = [1, 1, 3, 10, 1000][rng.below(5)]
  var bursts = List.filled(truth.size + 1, 0), left = count
  while left > 0 {
    at = rng.below(bursts.size)
    if bursts[at] > 0 { continue }
    bursts[at] = min(left, 1 + rng.below(longest))
    left -= bursts[at]
  }

  style = rng.below(4)
  offset = random_direction(edit rng) * (tolerance.distance * [30.0, 300.0, 1e5][rng.below(3)])
  stuck = random_pose(edit rng, 3.0)
  var samples = List<Sample>(), glitches = List<Int>()
  for at, burst in bursts {
    beside = truth[min(at, truth.size - 1)]
    for _ in 0..burst {
      // A marker may be lost, swapped for another on the body or in the room, or just misplaced.
      moving = match style {
        0 => random_pose(edit rng, 3.0)
        1 => shifted(offset).times(beside.moving)
        2 => stuck
        else => shifted(random_direction(edit rng) * offset.length()).times(beside.moving)
      }

      glitches.push(samples.size)
      samples.push(Sample { ..beside, moving })
    }

    if at < truth.size { samples.push(beside) }
  }

  in_a_row = bursts.max() else panic("there is a burst")
  limits = if rng.chance(0.5) {
    StrayLimits { in_all: count, in_a_row }
  } else {
    StrayLimits { in_all: 2 * count, in_a_row: in_a_row + rng.below(3) }
  }

  Recording { samples, glitches, limits }
}

pub fn without(samples: [Sample], strays: [Int]) -> List<Sample> {
  List
    .filled_by(samples.size, index => index)
    .filter(index => not strays.has(index))
    .map(index => samples[index])
}

pub fn keep_to(strays: [Int], limits: StrayLimits) -> Bool {
  strays.size <= limits.in_all and strays.all(first => {
    strays.count(other => first <= other <= first + limits.in_a_row) <= limits.in_a_row
  })
}
