import random
import ../tests/scenes { random_scene }

// Otherwise the factor of two between kinds would come on top of another within each.
test "a search's miss is the best of those that its guesses led to" {
  var rng = random.new(each(3216, 1, 2, 3))
  scene =
    random_scene(Kind.all[rng.below(5)], 3 + rng.below(6), [3.0, 30.0][rng.below(2)], edit rng)
  (poses, tolerance) = (scene.samples.map(sample => sample.moving), scene.tolerance)
  kind = each(TrackKind.hinged, TrackKind.screw)
  miss = search_tracks(kind, poses, poses, tolerance)
  for guess in guesses(kind, poses, tolerance) {
    other = measure_track(kind, refine(guess, poses, tolerance), poses) else continue
    expect worst_residual(miss, tolerance) <= worst_residual(other, tolerance)
  }
}
