import random
import ../tests/helpers { is_same_pose, random_direction, random_pose, usual }

fn has_exact_guess(kind: TrackKind, places: [F64], seed: u32) -> Bool {
  var rng = random.new(seed)
  turn = random_direction(edit rng)
  across = turn.unit_perpendicular() else panic("it has a length")
  track = Track(kind, random_pose(edit rng), Twist { turn, shift: across + turn * 0.02 }, usual)
  poses = places.map(place => track.pose_at(place / max(track.rate.turn.length(), 1.0)))
  usual_guesses(kind, poses, usual).any(guess => {
    List.filled_by(poses.size, index => index).all(index => {
      is_same_pose(guess.model.pose_at(guess.coordinates[index].x), poses[index])
    })
  })
}

test "exact poses give an exact guess at a track" (kind: TrackKind, seed: u32) {
  expect has_exact_guess(kind, [0.3, 1.0, -0.5, 2.0], seed)
}

test "a screw is followed over several turns, in order or shuffled" (seed: u32) {
  expect has_exact_guess(:screw, [0.0, 2.5, 5.0, 7.5, 10.0, 12.5], seed)
  expect has_exact_guess(:screw, [7.5, 0.0, 12.5, 5.0, 10.0, 2.5], seed)
}
