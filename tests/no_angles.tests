// Checks recordings that only have places, whose angle tolerance is set to let any rotation pass.
import hinges { Tolerance, identify }
import math { pi }
import ./helpers { is_near, on_still_base, origin, shifted, xyz }

test "places on a sphere are a flagged ball, however large the angle tolerance is" {
  places = [
    xyz(0.400009, 0.0, -0.3),
    xyz(-0.299991, 0.0, 0.4),
    xyz(-0.4, 0.000009, 0.3),
    xyz(0.4, -0.300009, 0.0),
    xyz(0.0, -0.399991, -0.3),
    xyz(-0.3, -0.400009, 0.0),
    xyz(0.3, 0.4, -0.000009),
    xyz(0.3, 0.0, 0.399991),
  ]

  tolerance = Tolerance { distance: 0.00001, angle: each(pi, 4.0, 1000.0, 1e60) }
  expect identify(on_still_base(places.map(place => shifted(place))), tolerance) is :too_slight(fit)
    and fit.joint.geometry is :ball(center)
    and is_near(center, origin, 0.001)
}
