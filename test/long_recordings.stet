// Gives each kind of joint 100,000 jittery samples, and then the same with 1,000 glitches.
import hinges { Kind, StrayLimits }
import ./helpers { jittery_recording, long_count, time_limit, tolerance, with_glitches }

fn main() -> u8 {
  // The last is a lid that's mostly shut, which a fixed joint nearly explains.
  for (kind, rest) in Kind.all.map(kind => (kind, 0)) + [(Kind.hinged, long_count - 2000)] {
    samples = jittery_recording(kind, rest)
    start = Clock.monotonic()
    finding = hinges.identify(samples, tolerance)
    time = Clock.monotonic() - start
    Console.print("{kind}: {finding.name} in {time}")
    :found(fit) = finding else return 1
    if fit.joint.kind() != kind or fit.placements.size != long_count or time > time_limit {
      return 1
    }

    (spoiled, glitches) = with_glitches(samples)
    restart = Clock.monotonic()
    limits = StrayLimits { in_all: 2 * glitches.size, in_a_row: 5 }
    answer = hinges.identify_with_strays(spoiled, tolerance, limits)
    slower = Clock.monotonic() - restart
    Console.print("{kind}: {answer.finding.name} with {answer.strays.size} strays in {slower}")
    :found(spoiled_fit) = answer.finding else return 1
    if spoiled_fit.joint.kind() != kind or answer.strays != glitches { return 1 }

    // A lid has to take at most ten times as long as it does without the glitches.
    if slower > if kind == :hinged { time * 10 } else { time_limit } { return 1 }
  }

  0
}
