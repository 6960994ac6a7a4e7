// Times a drawer of 100,000 samples that has no joint, because the tolerance is a little tight.
import hinges { StrayLimits }
import ./helpers { gives_up_in_time, noisy_recording }

fn main() -> u8 {
  drawer = noisy_recording(:sliding, 100_000, 0.5, 6)
  limits = StrayLimits { in_all: 1000, in_a_row: 5 }
  if gives_up_in_time("a drawer of 100,000 samples", [drawer], limits) { 0 } else { 1 }
}
