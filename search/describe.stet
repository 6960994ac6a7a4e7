// Restates a solved model as a joint and its samples' positions, with the first sample at home.
import ../joints/joint { Geometry, Joint, Position }
import ../motion/geometry { Line, Pose, Vector, preferred_sense }
import ./ball { Ball }
import ./solver { Estimate }
import ./track { Track }
import ./turning { unwrapped }

// A movement counts as the first once it's this fraction of the largest. The fraction is 1/e, so
// that evenly spaced samples never land on it.
const first_movement = 1.0 / 1.0.exp()

pub data Proposal { joint: Joint, positions: List<Position> }

// Returns none for a hinge or a screw that doesn't turn at all, as its axis is infinitely far off.
pub fn describe_track(estimate: Estimate<Track>) -> Proposal? {
  claim if result is some(proposal) { proposal.joint.kind() == estimate.model.kind.joint }

  track = estimate.model
  first = estimate.coordinates[0].x
  home = track.pose_at(first)
  rate = track.rate_at(first)
  offsets = estimate.coordinates.map(coordinates => coordinates.x - first)
  (geometry, positions): (Geometry, List<Position>) = match track.kind {
    :fixed => (:fixed, offsets.map(_ => Position.still))
    :sliding => {
      along = try rate.shift.normalize()
      (direction, distances) = forward(along, offsets.map(offset => offset * rate.shift.length()))
      (:sliding(direction), distances.map(distance => Position.distance(distance)))
    }
    :hinged | :screw => {
      along = preferred_sense(try rate.turn.normalize())
      speed = rate.turn.dot(along)
      on_axis = home.at + along.cross(rate.shift) / speed
      point = on_axis - along * on_axis.dot(along)
      turns = offsets.map(offset => offset * speed)
      is_hinge = track.kind == :hinged
      (direction, angles) = forward(along, if is_hinge { unwrapped(turns) } else { turns })
      axis = Line { point, direction }
      (
        if is_hinge { :hinged(axis) } else { :screw(axis, rate.shift.dot(along) / speed) },
        angles.map(angle => Position.angle(angle)),
      )
    }
  }

  Proposal { joint: Joint { home, geometry }, positions }
}

// Reverses a direction and the amounts along it, if that makes the first movement positive.
fn forward(direction: Vector, amounts: [F64]) -> (Vector, List<F64>) {
  largest = amounts.map(amount => amount.abs()).max() else panic("there is a sample")
  first = amounts.first_where(amount => amount.abs() > largest * first_movement)
  sense = if first is some(amount) and amount < 0.0 { -1.0 } else { 1.0 }

  // Adding zero keeps the first sample's position from being -0.
  (direction * sense, amounts.map(amount => amount * sense + 0.0))
}

pub fn describe_ball(estimate: Estimate<Ball>, poses: [Pose]) -> Proposal {
  ball = estimate.model
  home = ball.corrected(poses[0], estimate.coordinates[0])
  positions = List.filled_by(poses.size, index => {
    reached = ball.corrected(poses[index], estimate.coordinates[index])
    Position.rotation(reached.turn.times(home.turn.inverse()))
  })

  Proposal { joint: Joint { home, geometry: :ball(ball.center) }, positions }
}
