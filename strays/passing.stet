// How near a turning joint passes to one pose, at each of its angles.
//
// The solver only finds a position that's near a good guess. A stray can be anywhere, and its place
// and its rotation may call for quite different angles, so this looks at all of them.
import math { pi, tau }
import ../motion/geometry { Line, Pose, real_part, square_directions, vector_part }
import ../motion/input { Tolerance, allowance }
import ../search/turning { nearest_equivalent }

// Errors rise and fall once a turn, so where they're smooth, a step of this many radians hides no
// dip that matters.
const scan_step = 0.1
const max_bisections = 100

// A range of angles, which is at most a turn and a half wide.
pub data Window { low: F64, high: F64 }

pub fn Window.around(angle: F64, reach: F64 = pi) -> Window {
  Window { low: angle - reach, high: angle + reach }
}

fn Window.middle(self) -> F64 { (@low + @high) / 2.0 }

// Lengths are in distance tolerances.
pub type Passing {
  // The angle that best matches the pose's rotation, and the cosine and the sine of half of the
  // rotation that's then left over.
  turn: F64,
  on_axis: F64,
  off_axis: F64,
  // The angle that lines the body's origin up with the pose's, as seen along the axis.
  swing: F64,
  // The difference and the product of those two origins' distances from the axis.
  gap: F64,
  radii: F64,
  // How far the pose is along the axis from home, and the slide for each radian.
  height: F64,
  pitch: F64,
  angle_tolerance: F64,
}

pub fn Passing.new(
  home: Pose,
  axis: Line,
  pitch: F64,
  pose: Pose,
  tolerance: Tolerance,
) -> Passing {
  rotation = pose.turn.times(home.turn.inverse())
  along = vector_part(rotation).dot(axis.direction)
  arm = axis.direction.cross(home.at - axis.point) / tolerance.distance
  radius = arm.length()
  forward = arm.normalize() else square_directions(axis.direction)[0]

  // These are measured from home, since the axis can be far enough off to drown them in rounding.
  offset = (pose.at - home.at) / tolerance.distance
  (ahead, outward) = (offset.dot(forward), offset.dot(forward.cross(axis.direction)))
  reach = (ahead.powi(2) + (radius + outward).powi(2)).sqrt()
  gain = ahead.powi(2) + outward * (2.0 * radius + outward)
  Passing {
    turn: 2.0 * along.atan2(real_part(rotation)),
    on_axis: (along.powi(2) + real_part(rotation).powi(2)).sqrt(),
    off_axis: vector_part(rotation).cross(axis.direction).length(),
    swing: ahead.atan2(radius + outward),
    gap: if gain == 0.0 { 0.0 } else { gain / (reach + radius) },
    radii: radius * reach,
    height: offset.dot(axis.direction),
    pitch: pitch / tolerance.distance,
    angle_tolerance: tolerance.angle,
  }
}

// Returns the angle at which the squares of the two errors, in tolerances, add up to least.
pub fn Passing.least_squares(self, window: Window) -> F64 {
  @least(window, 1.0 / @angle_tolerance.powi(2))
}

// Returns an angle at which both errors are within their tolerances, if there is one. Otherwise the
// angle is only roughly the best. The larger error at that angle comes with it, in tolerances.
pub fn Passing.nearest(self, window: Window) -> (F64, F64) {
  // This is the least-squares angle if the errors are small.
  turn = nearest_equivalent(@turn, window.middle())
  pull = @radii * (nearest_equivalent(@swing, turn) - turn) + @pitch * (@height - @pitch * turn)
  step = pull / (1.0 / @angle_tolerance.powi(2) + @radii + @pitch.powi(2))
  angle = (turn + step).clamp(window.low, window.high)
  error = @error(angle)
  if error > allowance and @fitting(window) is some(better) { return (better, @error(better)) }
  (angle, error)
}

// Least squares can leave one error out of tolerance while the other has room to spare. So this
// looks for the least distance among all of the angles at which the rotation fits.
fn Passing.fitting(self, window: Window) -> F64? {
  // Half of the allowance is left for the rounding of the answer.
  half_limit = min(@angle_tolerance * (1.0 + allowance) / 2.0, pi) / 2.0
  room = half_limit.sin().powi(2) - @off_axis.powi(2)
  if room < 0.0 or @gap.abs() > allowance { return none }

  play = 2.0 * room.sqrt().atan2(half_limit.cos())
  for (allowed, _) in @stretches(window, play) {
    angle = @least(allowed, 0.0)
    if @error(angle) <= allowance { return angle }
  }

  none
}

// Returns the larger of the two errors, in tolerances.
fn Passing.error(self, angle: F64) -> F64 {
  square = @gap.powi(2) + @chord_squared(angle) + (@pitch * angle - @height).powi(2)
  max(square.sqrt(), @rotation_error(angle) / @angle_tolerance)
}

fn Passing.chord_squared(self, angle: F64) -> F64 {
  4.0 * @radii * ((angle - @swing) / 2.0).sin().powi(2)
}

fn Passing.rotation_error(self, angle: F64) -> F64 {
  half = (angle - @turn) / 2.0
  sine = (@off_axis.powi(2) + (@on_axis * half.sin()).powi(2)).sqrt()
  2.0 * sine.atan2(@on_axis * half.cos().abs())
}

// Returns the parts of the window that are within `reach` of matching the pose's rotation, each
// with the angle that matches it best.
fn Passing.stretches(self, window: Window, reach: F64) -> List<(Window, F64)> {
  [0.0, 1.0, -1.0].filter_map(turns => {
    turn = nearest_equivalent(@turn, window.middle()) + turns * tau
    part = Window { low: max(window.low, turn - reach), high: min(window.high, turn + reach) }
    if part.low <= part.high { some((part, turn)) } else { none }
  })
}

// Returns the angle at which the distance's square, plus `weight` times the rotation's, is least.
fn Passing.least(self, window: Window, weight: F64) -> F64 {
  // The cost has a sharp peak where the rotation is out by half a turn, and the dips on its two
  // sides can be any distance apart. So no scan crosses one.
  dips = @stretches(window, pi).flat_map(((stretch, turn)) => @dips_in(stretch, turn, weight))

  // This leaves out what every angle costs alike, which could drown the rest.
  dips.min_by(angle => {
    slide = @pitch * angle
    @chord_squared(angle)
      + slide * (slide - 2.0 * @height)
      + weight * @rotation_error(angle).powi(2)
  }) else panic("the cost stops falling, or else falls to the end")
}

// Takes one of the `stretches`. Its ends count as dips if the cost falls toward them.
fn Passing.dips_in(self, window: Window, turn: F64, weight: F64) -> List<F64> {
  width = window.high - window.low
  steps = (width / scan_step).ceil().to_int() else panic("a window is about a turn wide at most")
  var dips = List<F64>(), before = window.low, was_falling = @is_falling(before, turn, weight)
  if not was_falling { dips.push(window.low) }
  for step in 1..=steps {
    after = window.low + width * (F64(step) / F64(steps))
    is_falling = @is_falling(after, turn, weight)
    if was_falling and not is_falling { dips.push(@bottom(before, after, turn, weight)) }
    before = after
    was_falling = is_falling
  }

  if was_falling { dips.push(window.high) }
  dips
}

fn Passing.bottom(self, falling: F64, rising: F64, turn: F64, weight: F64) -> F64 {
  var low = falling, high = rising
  for _ in 0..max_bisections {
    middle = (low + high) / 2.0
    if not (low < middle < high) { break }
    if @is_falling(middle, turn, weight) { low = middle } else { high = middle }
  }

  high
}

// Whether the cost in `least` falls as the angle grows. The angle is at most half a turn from
// `turn`, so on a peak, this gives the slope on that side.
fn Passing.is_falling(self, angle: F64, turn: F64, weight: F64) -> Bool {
  error = @rotation_error(angle)
  turning = if error == 0.0 {
    0.0
  } else {
    error / (error / 2.0).sin() * ((angle - turn) / 2.0).sin()
  }

  @radii * (angle - @swing).sin()
      + @pitch * (@pitch * angle - @height)
      + weight * @on_axis * turning
    < 0.0
}
