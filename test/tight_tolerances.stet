// Times recordings that have no glitches, and no joint because the tolerance is a little tight. The
// call with strays may take ten times as long as the plain one.
import hinges { Kind, StrayLimits }
import ./helpers { gives_up_in_time, noisy_recording, tolerance }

fn main() -> u8 {
  limits = StrayLimits { in_all: 6, in_a_row: 5 }
  drawers = List.filled_by(4, seed => noisy_recording(:sliding, 600, 0.5, seed))
  others = Kind.all.flat_map(kind => [0.5, 0.8].map(noise => noisy_recording(kind, 600, noise, 4)))
  long = Kind.all.map(kind => noisy_recording(kind, 5000, 0.5, 5))
  is_in_time = gives_up_in_time("drawers of 600 samples", drawers, limits)
    and gives_up_in_time("every kind in 600", others, StrayLimits { in_all: 1, in_a_row: 1 })
    and gives_up_in_time("every kind in 5,000", long, StrayLimits { ..limits, in_all: 50 })

  roomy =
    hinges.identify_with_strays(drawers[0], tolerance, StrayLimits { in_all: 200, in_a_row: 10 })
  if is_in_time and roomy.finding is :found(fit) and fit.joint.kind() == :sliding { 0 } else { 1 }
}
