// Makes up and times the recordings for the scripts in this folder. It isn't a script itself.
import hinges { Kind, Pose, Rotation, Sample, StrayLimits, Tolerance, Vector }
import random

pub const long_count = 100_000
pub const tolerance = Tolerance { distance: 0.001, angle: 0.01 }

// This is far above what a long recording takes, so that it only catches time that grows faster
// than the samples do.
pub const time_limit = 60s

const ahead = Vector { x: 1.0, y: 0.0, z: 0.0 }
pub const up = Vector { x: 0.0, y: 0.0, z: 1.0 }

fn within_cube(edit rng: random.Rng, side: F64) -> Vector {
  Vector { x: rng.float() - 0.5, y: rng.float() - 0.5, z: rng.float() - 0.5 } * side
}

pub fn normal_error(edit rng: random.Rng, deviation: F64) -> Vector {
  Vector { x: rng.normal(), y: rng.normal(), z: rng.normal() } * deviation
}

// Returns a body that rests until sample `start`, and then goes back and forth. Every error is
// within the tolerances.
pub fn jittery_recording(kind: Kind, start: Int) -> List<Sample> {
  var rng = random.new(1)
  home = Pose { turn: Rotation.identity(), at: Vector { x: 0.5, y: 0.0, z: 0.2 } }
  List.filled_by(long_count, step => {
    along = Vector { x: 0.0, y: 0.0, z: (0.001 * F64(max(step - start, 0))).sin() }
    (turn, shift) = match kind {
      :fixed => (Vector.zero(), Vector.zero())
      :sliding => (Vector.zero(), along)
      :hinged => (along, Vector.zero())
      :screw => (along * 20.0, along * 0.1)
      :ball => (along + Vector { x: (0.0007 * F64(step)).sin(), y: 0.0, z: 0.0 }, Vector.zero())
    }

    exact = Pose { turn: Rotation.from_rotation_vector(turn), at: shift }.times(home)
    jitter = Pose {
      turn: Rotation.from_rotation_vector(within_cube(edit rng, tolerance.angle)),
      at: within_cube(edit rng, tolerance.distance),
    }

    Sample { base: Pose.identity(), moving: exact.times(jitter) }
  })
}

// Returns a body that makes one movement. The errors in each coordinate have a standard deviation
// of `noise` tolerances, so some are over them.
pub fn noisy_recording(kind: Kind, count: Int, noise: F64, seed: Int) -> List<Sample> {
  var rng = random.new(seed)
  List.filled_by(count, step => {
    done = F64(step) / F64(count)
    (turn, shift) = match kind {
      :fixed => (Vector.zero(), Vector.zero())
      :sliding => (Vector.zero(), ahead * (0.5 * done))
      :hinged => (up * (1.5 * done), Vector.zero())
      :screw => (up * (10.0 * done), up * (0.05 * done))
      :ball => (up * (2.0 * done) + ahead.cross(up) * (20.0 * done).sin(), Vector.zero())
    }

    rotation = Rotation.from_rotation_vector(turn)
    moving = Pose {
      turn: Rotation.from_rotation_vector(normal_error(edit rng, 0.002)).times(rotation),
      at: rotation.rotate(ahead * 0.5) + shift + normal_error(edit rng, noise * tolerance.distance),
    }

    Sample { base: Pose.identity(), moving }
  })
}

// Spoils one sample in a hundred, in pairs. Half of the pairs are far off, and turned at random.
pub fn with_glitches(take samples: List<Sample>) -> (List<Sample>, List<Int>) {
  var rng = random.new(2), spoiled = samples
  glitches = List.filled_by(long_count / 100, rank => 200 * (rank / 2) + rank % 2)
  for rank, index in glitches {
    edit pose = spoiled[index].moving
    pose.at += Vector { x: 0.3, y: 0.0, z: 0.0 } + within_cube(edit rng, 0.1)
    if rank % 4 >= 2 {
      pose.turn = Rotation.from_rotation_vector(within_cube(edit rng, 6.0))
      pose.at += within_cube(edit rng, 1e4)
    }
  }

  (spoiled, glitches)
}

// The times are added up, since the plain call's vary widely from one recording to the next.
pub fn gives_up_in_time(name: Str, recordings: [List<Sample>], limits: StrayLimits) -> Bool {
  var time = 0s, slower = 0s
  for samples in recordings {
    start = Clock.monotonic()
    plain = hinges.identify(samples, tolerance)
    middle = Clock.monotonic()
    answer = hinges.identify_with_strays(samples, tolerance, limits)
    time += middle - start
    slower += Clock.monotonic() - middle
    if plain is not :no_joint(_) or answer.finding is not :no_joint(_) { return false }
  }

  Console.print("{name}: {time} without strays, and {slower} with them")
  slower <= time * 10
}
