// The model for the joints that have at most one freedom: fixed, sliding, hinged and screw.
//
// The body follows a steady twist from a starting pose. Unlike an axis and a point on it, a twist
// stays well behaved as the axis moves far away, which is where slight motion tends to put it.
import ../joints/joint { Kind }
import ../motion/geometry { Pose, Rotation, Vector, square_directions, unit_axes }
import ../motion/heading { Heading }
import ../motion/input { Tolerance }
import ./solver { Model, Slopes }
import ./twist { Sweep, Twist, difference, nudged }

pub table TrackKind | joint: Kind {
  fixed             | :fixed
  sliding           | :sliding
  hinged            | :hinged
  screw             | :screw
}

pub type Track {
  pub readonly kind: TrackKind,
  pub readonly start: Pose,
  // The velocity at the start, for each unit of the coordinate.
  pub readonly rate: Twist,
  // If there's a heading, the slide or the axis is held parallel to it.
  pub readonly heading: Heading?,
  tolerance: Tolerance,
  // The parameters, as directions in which the start and the rate can change. They leave out what
  // the kind forbids, and changes that would only renumber the coordinates.
  start_changes: List<Twist>,
  rate_changes: List<Twist>,
}

const turns: List<Twist> = unit_axes.map(turn => Twist { turn })
const all_ways: List<Twist> = turns + unit_axes.map(shift => Twist { shift })

// Returns a track of this kind, with the nearest rate that the kind and any heading allow. Unless
// the kind is fixed, that rate mustn't be zero.
pub fn Track.new(
  kind: TrackKind,
  start: Pose,
  wanted_rate: Twist,
  tolerance: Tolerance,
  heading: Heading? = none,
) -> Track {
  held: List<Twist> = if heading is some(way) { ways_off(kind, way.direction) } else { [] }
  rate = allowed_rate(kind, remainder(wanted_rate.in_tolerances(tolerance), held))
  forbidden: List<Twist> = match kind {
    :fixed => all_ways
    _ if heading is not none => held + [rate]
    :sliding => turns + [rate]
    :hinged => [rate, Twist { turn: rate.shift, shift: rate.turn }]
    :screw => [rate]
  }

  along: List<Twist> = if kind == :fixed { [] } else { [rate] }
  Track {
    kind,
    start,
    rate: rate.from_tolerances(tolerance),
    heading,
    tolerance,
    start_changes: complement(along).map(change => change.from_tolerances(tolerance)),
    // These are in proportion to the rate, so that the coordinate's unit makes no difference.
    rate_changes: complement(forbidden)
      .map(change => change.from_tolerances(tolerance) * rate.length()),
  }
}

// Returns an orthonormal basis of what a rate can't have if it's to keep to this direction.
fn ways_off(kind: TrackKind, direction: Vector) -> List<Twist> {
  across = square_directions(direction)
  match kind {
    :fixed => all_ways
    :sliding => turns + across.map(shift => Twist { shift })
    :hinged => across.map(turn => Twist { turn }) + [Twist { shift: direction }]
    :screw => across.map(turn => Twist { turn })
  }
}

fn allowed_rate(kind: TrackKind, rate: Twist) -> Twist {
  Twist { turn, shift } = rate
  match kind {
    :fixed => Twist {}
    :sliding => Twist { shift }
    // A hinge's shift is square to its turn. The larger of the two is the better known.
    :hinged if turn.length() >= shift.length() => Twist { turn, shift: square_to(turn, shift) }
    :hinged => Twist { turn: square_to(shift, turn), shift }
    :screw => rate
  }
}

fn square_to(direction: Vector, whole: Vector) -> Vector {
  whole - direction * (whole.dot(direction) / direction.length_squared())
}

// Returns an orthonormal basis of the twists that are square to these, which are square to each
// other.
fn complement(twists: [Twist]) -> List<Twist> {
  var basis = twists.map(twist => twist / twist.length())
  for _ in twists.size..6 {
    remainders = all_ways.map(unit => remainder(unit, basis))
    longest = remainders.max_by(twist => twist.length()) else panic("there are six remainders")
    basis.push(longest / longest.length())
  }

  copy basis[twists.size..]
}

fn remainder(twist: Twist, basis: [Twist]) -> Twist {
  var left = twist
  for unit in basis { left -= unit * left.dot(unit) }
  left
}

pub fn Track.pose_at(self, coordinate: F64) -> Pose {
  travel = @rate * coordinate
  nudged(@start, Twist { turn: travel.turn, shift: Sweep(travel.turn).carry(travel.shift) })
}

pub fn Track.rate_at(self, coordinate: F64) -> Twist {
  Twist {
    ..@rate,
    shift: Rotation.from_rotation_vector(@rate.turn * coordinate).rotate(@rate.shift),
  }
}

pub Track is Model {
  fn freedom_count(self) -> Int {
    if @kind == :fixed { 0 } else { 1 }
  }

  fn parameter_count(self) -> Int { @start_changes.size + @rate_changes.size }

  fn error(self, pose: Pose, coordinates: Vector) -> Twist {
    difference(pose, @pose_at(coordinates.x))
  }

  fn coordinate_slopes(self, _pose: Pose, coordinates: Vector, edit slopes: Slopes) {
    if @kind != :fixed { slopes[0] = @rate_at(coordinates.x) }
  }

  fn parameter_slopes(self, _pose: Pose, coordinates: Vector, edit slopes: Slopes) {
    travel = @rate * coordinates.x
    turned = Rotation.from_rotation_vector(travel.turn)
    for index, change in @start_changes {
      slopes[@freedom_count() + index] = Twist { ..change, turn: turned.rotate(change.turn) }
    }

    sweep = Sweep(travel.turn)
    for index, rate_change in @rate_changes {
      change = rate_change * coordinates.x
      slopes[@freedom_count() + @start_changes.size + index] = Twist {
        turn: sweep.carry(change.turn),
        shift: sweep.carry(change.shift) + sweep.carry_slope(travel.shift, change.turn),
      }
    }
  }

  fn stepped(self, steps: [F64]) -> Track {
    start = nudged(@start, combined(@start_changes, steps))
    rate = @rate + combined(@rate_changes, steps[@start_changes.size..])
    Track(@kind, start, rate, @tolerance, @heading)
  }
}

fn combined(changes: [Twist], steps: [F64]) -> Twist {
  var sum = Twist {}
  for index, change in changes { sum += change * steps[index] }
  sum
}
