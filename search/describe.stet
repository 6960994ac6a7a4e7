// Restates a solved model as a joint and its samples' positions, with the first sample at home.
import ../joints/fit { Fit }
import ../joints/joint { Geometry, Joint, Position, amount_in, keeps_to }
import ../motion/geometry { Line, Pose, Vector, preferred_sense, vector }
import ../motion/heading { Heading }
import ../motion/input { Tolerance }
import ./ball { Ball }
import ./solver { Estimate }
import ./track { Track, TrackKind }
import ./turning { unwrapped }
import ./twist { Twist }

// A movement counts as the first once it's this fraction of the largest. The fraction is 1/e, so
// that evenly spaced samples never land on it.
const first_movement = 1.0 / 1.0.exp()

pub data Proposal { joint: Joint, positions: List<Position> }

pub fn proposal_of(fit: Fit) -> Proposal {
  Proposal { joint: fit.joint, positions: fit.placements.map(placement => placement.position) }
}

// Returns none for a hinge or a screw that doesn't turn at all, as its axis is infinitely far off.
pub fn describe_track(estimate: Estimate<Track>) -> Proposal? {
  claim if result is some(proposal) { proposal.joint.kind() == estimate.model.kind.joint }
  claim if result is some(proposal) and estimate.model.heading is some(heading) {
    keeps_to(proposal.joint, heading)
  }

  track = estimate.model
  first = estimate.coordinates[0].x
  home = track.pose_at(first)
  rate = track.rate_at(first)
  offsets = estimate.coordinates.map(coordinates => coordinates.x - first)
  (geometry, positions): (Geometry, List<Position>) = match track.kind {
    :fixed => (:fixed, offsets.map(_ => Position.still))
    :sliding => {
      along = try unit_along(rate.shift, track.heading)
      amounts = offsets.map(offset => offset * rate.shift.length())
      (direction, distances) = forward(along, amounts, track.heading)
      (:sliding(direction), distances.map(distance => Position.distance(distance)))
    }
    :hinged | :screw => {
      along = preferred_sense(try unit_along(rate.turn, track.heading))
      speed = rate.turn.dot(along)
      on_axis = home.at + along.cross(rate.shift) / speed
      point = on_axis - along * on_axis.dot(along)
      turns = offsets.map(offset => offset * speed)
      is_hinge = track.kind == :hinged
      amounts = if is_hinge { unwrapped(turns) } else { turns }
      (direction, angles) = forward(along, amounts, track.heading)
      axis = Line { point, direction }
      (
        if is_hinge { :hinged(axis) } else { :screw(axis, rate.shift.dot(along) / speed) },
        angles.map(angle => Position.angle(angle)),
      )
    }
  }

  Proposal { joint: Joint { home, geometry }, positions }
}

// Returns none if the rate is zero. Takes a rate that's parallel to any heading, and then keeps the
// rounding of its length out of the direction.
fn unit_along(rate: Vector, heading: Heading?) -> Vector? {
  direction = try rate.normalize()
  if heading is none { direction } else { direction.map(part => part.round()) }
}

// Reverses a direction and the amounts along it, if that makes it the heading's. With no heading,
// it does so if that makes the first movement positive.
fn forward(direction: Vector, amounts: [F64], heading: Heading?) -> (Vector, List<F64>) {
  if heading is some(way) {
    return (way.direction, amounts.map(amount => amount * direction.dot(way.direction) + 0.0))
  }

  largest = amounts.map(amount => amount.abs()).max() else panic("there is a sample")
  first = amounts.first_where(amount => amount.abs() > largest * first_movement)
  sense = if first is some(amount) and amount < 0.0 { -1.0 } else { 1.0 }

  // Adding zero keeps the first sample's position from being -0.
  (direction * sense, amounts.map(amount => amount * sense + 0.0))
}

pub fn describe_ball(estimate: Estimate<Ball>, poses: [Pose]) -> Proposal {
  ball = estimate.model
  home = ball.corrected(poses[0], estimate.coordinates[0])
  positions = List.filled_by(poses.size, index => {
    reached = ball.corrected(poses[index], estimate.coordinates[index])
    Position.rotation(reached.turn.times(home.turn.inverse()))
  })

  Proposal { joint: Joint { home, geometry: :ball(ball.center) }, positions }
}

// The reverse of `describe_track`. Returns none for a ball. If there's a heading, it has to be near
// the joint's direction, and the track is turned to it.
pub fn as_track(
  proposal: Proposal,
  tolerance: Tolerance,
  heading: Heading? = none,
) -> Estimate<Track>? {
  home = proposal.joint.home
  (kind, rate): (TrackKind, Twist) = match proposal.joint.geometry {
    :fixed => (:fixed, Twist {})
    :sliding(direction) => (:sliding, Twist { shift: direction })
    :hinged(axis) => (:hinged, rate_about(axis, 0.0, home))
    :screw(axis, pitch) => (:screw, rate_about(axis, pitch, home))
    :ball(_) => return none
  }

  Estimate {
    model: Track(kind, home, rate, tolerance, heading),
    coordinates: proposal.positions.map(position => vector(amount_in(position), 0.0, 0.0)),
  }
}

fn rate_about(axis: Line, pitch: F64, home: Pose) -> Twist {
  shift = axis.direction.cross(home.at - axis.point) + axis.direction * pitch
  Twist { turn: axis.direction, shift }
}

// Returns the same joint and poses as a search would have described them, with the first at home.
// Any heading is as in `as_track`.
pub fn restated(proposal: Proposal, tolerance: Tolerance, heading: Heading? = none) -> Proposal? {
  claim if result is some(after) and heading is some(way) { keeps_to(after.joint, way) }

  if as_track(proposal, tolerance, heading) is some(track) { return describe_track(track) }

  home = try proposal.joint.pose_at(proposal.positions[0])
  positions = proposal.positions.map(position => {
    :rotation(turn) = position else panic("a ball's positions are rotations")
    Position.rotation(turn.times(proposal.joint.home.turn).times(home.turn.inverse()))
  })

  Proposal { joint: Joint { ..proposal.joint, home }, positions }
}
